import ./samples { noted, paper }

const bounce_words: [Str] = ["bounced", "returned", "failed", "declined", "rejected", "reversed"]
type Lag = Int where -3 <= it <= 17

test "an ordinary paper keeps a paid bill just if it tells of a bounce that can be traced" {
  word = each(bounce_words + ["arranged", "pending"])
  name = each("debit {word}", "{word.upper_ascii()} statement", "Letters/#{word} $80")
  (in_name, note) =
    each(("#A1", ""), ("", "ref: A1"), ("#B2", ""), ("#A1", "kind: other"), ("", ""))
  date = each("2026-03-12", "2026-11")
  notice = paper("{name} {date} {in_name}", note)
  is_bounce = bounce_words.has(word)
    and (notice.references != [] or notice.amount is not none)
    and note != "kind: other"
  is_ours = if notice.references == [] { date == "2026-03-12" } else { in_name != "#B2" }
  all = [paper(bill), paper(payment), notice]
  expect left_by_pairing(all)
    == all.last_items(if not is_bounce { 0 } else if is_ours { 3 } else { 1 })
}

test "money stays, with its bill, just if its amount bounced within two weeks" (
  lag: Lag,
  cents: Small,
) {
  (about, kind) = (each("gas", "gas #A"), each("payment", "receipt"))
  var matter: List<Paper> = [paper("Gas/{day(100)} {about} {kind} 0.02")]
  if about != "gas" or each(true, false) { matter.push(paper("Gas/{day(95)} {about} bill 0.02")) }

  // These are paid with other money, so they needn't wait.
  others = [(10, "bill"), (15, kind), (200, "bill"), (205, kind)]
    .map(((at, what)) => paper("Gas/{day(at)} {about} {what} 0.02"))
    .filter(_ => matter.size == 2)

  name = each("payment", "direct debit") + " " + bounce_words[(lag + cents + 3) % 6]
  notice = paper("Bank/{day(100 + lag)} {name} 0.0{cents}")
  may_have_bounced = cents == 2 and 0 <= lag <= 14
  expect left_by_pairing(others + matter + [notice])
    == if may_have_bounced { matter + [notice] } else { [notice] }
}

test "a date that's only a month may be any of its days, for a payment or its bounce" {
  asked = "2026-01-01 bill #A1 80.00"
  (paid, bounced, left) = each(
    ("2026-03", "2026-03-01", "---"),
    ("2026-03", "2026-04-14", "---"),
    ("2026-03", "2026-04-15", "++-"),
    ("2026-03-31", "2026-03", "---"),
    ("2026-02-15", "2026-03", "---"),
    ("2026-02-14", "2026-03", "++-"),
  )

  expect taken([asked, "{paid} payment #A1 80.00", "{bounced} debit failed 80.00"]) == left
}

test "only an unclear paper with no reference reaches other accounts, and only their payments" {
  other = each("debit failed #B2 80.00", "payment pending 80.00", "debit failed")
  expect taken([bill, payment, "2026-03-12 {other}"]).starts_with("++")
  expect taken([bill, payment, "2026-03-12 statement returned 80.00"]) == "+++"

  bounce = "2026-03-12 debit failed €80"
  expect taken([bill, "2026-03-09 credit #A1 80.00", bounce]) == "++-"
  expect taken([bill, "2026-03-09 payment #A1 $80", bounce]) == "++-"
  expect taken([bill, "2026-03-09 payment #A1 {each("€80", "80.00")}", bounce]) == "---"
  expect taken(["2026-03-09 debit payment 80.00", bounce]) == "+-"
}

test "a bounce holds a paid: line as it does a payment" (lag: Lag, cents: Small) {
  (label, amount) = (each("paid", "credited"), each("", "0.02", "0.01"))
  rest = if amount == "0.01" { "| credited: {day(90)} 0.01" } else { "" }
  asked = noted("Gas/{day(20)} bill 0.02 | {label}: {day(100)} {amount} {rest}")
  later = noted("Gas/{day(50)} bill 0.02 | paid: {day(60)}")
  notice = paper("Bank/{day(100 + lag)} debit returned 0.0{cents}")
  may_have_bounced =
    label == "paid" and cents == (if amount == "0.01" { 1 } else { 2 }) and 0 <= lag <= 14
  expect left_by_pairing([asked, later, notice])
    == if may_have_bounced { [asked, notice][..] } else { [notice][..] }
}

test "a bill stays if the payment that its line took may have bounced" {
  expect taken([noted_bill, "2026-04-20 payment #A1 80.00", "2026-05-01 debit returned 80.00"])
    == "---"
}
