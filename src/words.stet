// Splits a file's name, or a line of a note, into words, numbers and signs.
import unicode

pub type Shape = letters | number | sign

pub data Word {
  shape: Shape,
  written: Text,
  text: Text,  // in lower case
  gap: Text,   // what parts it from the word before, which is nothing in "INV1042"
}

// A change from letters to digits, or from a small letter to a capital, also starts a word. A
// number keeps the points, commas and apostrophes that stand between its digits.
pub fn split(line: Str) -> List<Word> {
  chars = unicode.nfc(line).char_list()
  var words = List<Word>(), gap = "", at = 0
  while at < chars.size {
    shape = shape_of(chars[at]) else {
      gap.push_char(chars[at])
      at += 1
      continue
    }

    var written = ""
    loop {
      written.push_char(chars[at])
      at += 1
      if at == chars.size or not continues(shape, chars, at) { break }
    }

    words.push(Word { shape, text: unicode.lower(written), written, gap: replace(edit gap, "") })
  }

  words
}

fn shape_of(char: Char) -> Shape? {
  if char.is_digit() { return :number }
  if char is '#' | '$' | '€' | '£' { return :sign }
  if unicode.is_letter(char) { :letters } else { none }
}

fn continues(shape: Shape, chars: [Char], at: Int) -> Bool {
  (before, char) = (chars[at - 1], chars[at])
  match shape {
    :letters =>
      unicode.is_letter(char) and not (unicode.is_lower(before) and unicode.is_upper(char))
    :number => char.is_digit()
      or (char is '.' | ',' | '\'' and chars.get(at + 1) is some(next) and next.is_digit())
    :sign => false
  }
}

// Whether the word is part of the same code as the one before it, as in "A-17", "A17" or "4/17".
pub fn Word.is_attached(self) -> Bool { @gap is "" | "-" | "/" }
