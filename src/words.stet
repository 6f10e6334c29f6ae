// Splits a file's name, or a line of a note, into words, numbers and signs.
import unicode

pub type Shape = letters | number | sign

pub data Word {
  shape: Shape,
  written: Text,
  text: Text,  // in lower case
  gap: Text,   // what parts it from the word before, which is nothing in "INV1042"
}

// A change from letters to digits also starts a word, and so can a capital. A number keeps the
// points, commas and apostrophes that stand between its digits.
pub fn split(line: Str) -> List<Word> {
  chars = unicode.nfc(line).char_list()
  var words = List<Word>(), gap = "", at = 0
  while at < chars.size {
    shape = shape_of(chars[at]) else {
      gap.push_char(if is_dash(chars[at]) { '-' } else { chars[at] })
      at += 1
      continue
    }

    var written = ""
    loop {
      written.push_char(chars[at])
      at += 1
      if at == chars.size or not continues(shape, chars, at) { break }
    }

    words.push(Word { shape, text: unicode.lower(written), written, gap: replace(edit gap, "") })
  }

  words
}

// A gap has a plain hyphen for each of these.
fn is_dash(char: Char) -> Bool { char is '\u{2010}'..='\u{2015}' }

fn shape_of(char: Char) -> Shape? {
  if char.is_digit() { return :number }
  if char is '#' | '$' | '€' | '£' { return :sign }
  if unicode.is_letter(char) { :letters } else { none }
}

fn continues(shape: Shape, chars: [Char], at: Int) -> Bool {
  (before, char) = (chars[at - 1], chars[at])
  match shape {
    :letters => unicode.is_letter(char) and not starts_word(before, chars[at..])
    :number => char.is_digit()
      or (char is '.' | ',' | '\'' and chars.get(at + 1) is some(next) and next.is_digit())
    :sign => false
  }
}

// The B of "WaterBill" or "EDFBill" does, but not the F of "PDFs".
fn starts_word(before: Char, ahead: [Char]) -> Bool {
  is_capitalized = ahead is [_, a, b, ..] and unicode.is_lower(a) and unicode.is_lower(b)
  unicode.is_upper(ahead[0]) and (unicode.is_lower(before) or is_capitalized)
}

// Whether the word is part of the same code as the one before it, as in "A-17", "A17" or "4/17".
pub fn Word.is_attached(self) -> Bool { @gap is "" | "-" | "/" }
