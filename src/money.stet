// Reads amounts of money, exactly, in whole cents.
import ./dates
import ./words { Word }

pub table Currency | sign: Str? {
  usd              | "$"
  eur              | "€"
  gbp              | "£"
  aud              | none
  cad              | none
  chf              | none
  nzd              | none
}

pub type Cents = Int where it >= 0
pub data Amount { cents: Cents, currency: Currency? = none }

// An amount that names no currency may be in any.
pub fn Amount.matches(self, other: Amount) -> Bool {
  @cents == other.cents
    and (@currency is none or other.currency is none or @currency == other.currency)
}

// An amount at the start of some words, and how many of them it takes. `amount` is none if it's
// written like money but can't be read with certainty, as "$84.5" or "-12.00".
pub data Found { amount: Amount?, size: Int }

// An amount has two decimals, or a currency beside it.
pub fn find(words: [Word]) -> Found? {
  first = try words.first()
  if currency_named(first) is some(currency) {
    if not is_figure(words[1..]) { return none }
    if is_split(words[1..]) { return unclear(3) }
    if has_minus(words[1]) or (words[1].gap == "-" and first.shape is :sign) { return unclear(2) }
    return Found { amount: amount(first, words[1], currency), size: 2 }
  }

  if first.shape is not :number or is_time_of_day(first.text) { return none }
  if words is [_, next, ..] and currency_named(next) is some(currency) {
    whole = Found { amount: amount(first, first, currency), size: 2 }
    if not is_figure(words[2..]) { return whole }

    // In "84€20", the sign stands for the decimal point.
    if next.gap == "" {
      return if words[2].gap == "" { unclear(3) } else { whole }
    }

    if not takes_currency(words[2], first) { return unclear(3) }
  }

  if is_split(words) {
    has_currency = words.get(2) is some(next) and currency_named(next) is not none
    if has_currency or has_decimals(words[1].text) { return unclear(2) }
  }

  if has_decimals(first.text) {
    Found { amount: amount(first, first, none), size: 1 }
  } else {
    none
  }
}

// Whether the words begin as "1 500.00" does. `find` passes over that, since only the words before
// can tell it from "Q1 500.00".
pub fn may_be_thousands(words: [Word]) -> Bool {
  [first, next, ..] = words else return false
  next.gap is " " | "_"
    and next.text.size == 6
    and has_decimals(next.text)
    and first.text.size <= 3
    and [first.text[..], next.text.first_bytes(3)].all(part => part.parse_digits(10) is not none)
}

pub fn has_decimals(text: Str) -> Bool { text.get(text.size - 3) is some('.' | ',') }

// Reads "84", "84.20", "84,20", "1,234.56", "1.234,56" or "1'234.56".
pub fn cents_in(text: Str) -> Cents? {
  (whole, decimals) = if has_decimals(text) {
    (text[..text.size - 3], text[text.size - 2..])
  } else {
    (text, "00")
  }

  groups = whole.split_in(separators).list()
  if groups.size > 1 and (groups[0].size > 3 or groups[1..].any(group => group.size != 3)) {
    return none
  }

  if has_decimals(text) and whole.has(text[text.size - 3]) { return none }
  Cents.of(try (groups.join("") + decimals).parse_digits(10))
}

// Shows cents as "84.20".
pub fn text(cents: i128) -> Text {
  require cents >= 0

  "{cents / 100}.{Int(cents % 100).zero_pad(2)}"
}

const separators = ascii_set(".,'")

fn amount(start: Word, figure: Word, currency: Currency?) -> Amount? {
  if has_minus(start) { none } else { Amount { cents: try cents_in(figure.text), currency } }
}

fn unclear(size: Int) -> Found { Found { amount: none, size } }

fn has_minus(word: Word) -> Bool {
  word.gap.ends_with(" -") or word.gap.ends_with("_-") or word.gap.ends_with("−")
}

// Whether a currency between two numbers is the second's, as in "flat 2 $84", "flat 2 EUR 84.20"
// and "2026 EUR 84". In "500 EUR 2026" it could be either's.
fn takes_currency(figure: Word, before: Word) -> Bool {
  figure.gap == ""
    or has_decimals(figure.text)
    or (dates.year_in(before.text) is not none and dates.year_in(figure.text) is none)
}

fn currency_named(word: Word) -> Currency? {
  Currency.from_name(word.text) else Currency.all.first_where(known => known.sign == word.text[..])
}

fn is_figure(words: [Word]) -> Bool {
  words.first()?.shape == :number and dates.find(words) is none
}

// Screenshots have names such as "2026-03-14 at 10.15.00".
fn is_time_of_day(text: Str) -> Bool {
  text.split('.').list() is [hour, minute, _] and hour.size <= 2 and minute.size == 2
}

// Whether the first two words may be one figure, as "1 500", "1 234,56" and "84-20" may.
fn is_split(words: [Word]) -> Bool {
  [first, next, ..] = words else return false
  if has_decimals(first.text) or not is_figure(words[1..]) { return false }
  if next.text.size == 2 { return next.gap is "-" | "_" }
  is_group = next.text.size == 3 or (next.text.size == 6 and has_decimals(next.text))
  is_group and first.text.size <= 3 and match next.gap {
    "\u{a0}" | "\u{202f}" | "’" => true
    " " | "_" => not next.text.has('.')  // See `may_be_thousands`.
    else => false
  }
}
