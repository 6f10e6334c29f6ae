import ./samples { paper }

fn matter(names: [Str]) -> Matter { judge(names.map(name => paper(name))) }

const bill = "2026-03-01 bill 100.00"
const in_2026: Standing = :finished(Years { first: 2026, last: 2026 })

test "a bill is finished only when it's matched to the cent" {
  expect matter([bill]).standing == :open(:unpaid(10_000))
  expect matter([bill, "2026-03-09 payment 99.99"]).standing == :open(:unpaid(1))
  expect matter([bill, "2026-03-09 payment 100.01"]).standing == :open(:overpaid(1))
  expect matter([bill, "2026-03-09 payment 70.10", "2026-04 credit 29.90"]).standing == in_2026
}

test "a refund undoes a payment" {
  refund = "2026-05 refund 20.00"
  expect matter([bill, "2026-04 payment 120.00", refund]).standing == in_2026
  expect matter([bill, "2026-04 payment 100.00", refund]).standing == :open(:unpaid(2000))
  expect matter([bill, "2026-04 payment 100.00", refund, "2026-05 credit 20.00"]).standing
    == in_2026
}

test "what can't be added up stays open" {
  expect matter(["2026-03 bill", "2026-04 payment"]).standing == :open(:no_amount(0))
  expect matter(["2026-03 bill $5", "2026-04 payment €5"]).standing == :open(:mixed_currencies)
  expect matter([bill, "payment 100.00"]).standing == :open(:undated(1))
  huge = "2026-03 bill 92233720368547758.07"
  expect matter([huge, huge, "2026-03 bill 0.02"]).standing == :open(:unpaid(i128(1) << 64))
}

test "a bill that's paid in January belongs to both years" {
  settled = matter(["2026-12-31 bill 5.00", "2027-01-01 payment 5.00"])
  expect settled.years_for(each(0, 1)) == Years { first: 2026, last: 2027 }
  expect not settled.leaves(2026) and settled.leaves(2027)
}

test "a policy stays until the year in which it ends" {
  expect matter(["policy 2026-01-01..2026-12-31"]).leaves(2026)
  expect not matter(["policy 2026-01-02..2027-01-01"]).leaves(2026)
  expect not matter(["2026-01-01 policy"]).leaves(9999)
}

test "an open matter shares only a paper that covers two years" {
  expect matter([bill]).years_for(0) is none
  expect matter(["2026-12..2027-01 bill 5.00"]).years_for(0) == Years { first: 2026, last: 2027 }
}

test "a bill's lines count toward it, in its currency" {
  (note, standing): (Str, Standing) = each(
    ("paid: 2026-03-09", in_2026),
    ("paid: 2026-01-09 50\npaid: 2026-01-09 50", in_2026),
    ("paid: 2026-03-09 99.98\ncredited: 2026-12-30 $0.02", in_2026),
    ("paid: 2026-03-09 99.99", :open(:unpaid(1))),
    ("paid: 2026-03-09 $50\npaid: 2026-04-09 €50", :open(:mixed_currencies)),
  )

  expect judge([paper(bill, note)]).standing == standing
  expect judge([paper("2026-03 bill", note)]).standing == :open(:no_amount(0))
}
