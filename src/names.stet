// Says which names read the same. Text that's pasted from a PDF or a spreadsheet, or typed on a
// Chinese keyboard, often differs from its plain spelling in ways that a reader doesn't notice.
import unicode

// The name without its invisible characters, with one space between words, and with the ordinary
// forms of its letters, digits, dashes and quotes.
fn plain_spelling(name: Str) -> Text {
  shown = visible_text(name, is_space: is_gap)
  var plain = ""
  for c in unicode.nfkc(shown).chars { plain.push_char(plain_punctuation(c)) }
  unicode.words(plain).join(" ")
}

pub fn reads_as_nickel_or_moisture(name: Str) -> Bool {
  caseless_spelling(name) is "nickel" | "moisture"
}

fn caseless_spelling(name: Str) -> Text { unicode.name_key(plain_spelling(name)) }

// The key of a lot's name, a certificate's number or a payment's reference. Spaces, punctuation and
// symbols count only between two digits, as one break. So "TT-1" is "TT1", and "1-11" is "1/11".
pub fn label_key(name: Str) -> Text { key_without_signs(name, between_digits: " ") }

// "PT. Mine Lab" and "PT MineLab" are one firm, and so are "Lab 1-1" and "Lab 11".
pub fn laboratory_key(name: Str) -> Text { key_without_signs(name, between_digits: "") }

fn key_without_signs(name: Str, between_digits: Str) -> Text {
  var key = "", ends_in_digit = false, follows_gap = true
  for c in signs_as_spaces(name).chars {
    if c == ' ' or (follows_gap and is_accent(c)) {
      follows_gap = true
      continue
    }

    if follows_gap and ends_in_digit and is_digit(c) { key.add(between_digits) }
    key.push_char(c)
    ends_in_digit = is_digit(c)
    follows_gap = false
  }

  // What stood on either side of a gap may now make one character.
  unicode.nfc(key)
}

// The name in one case and the ordinary forms of its letters, with a space for each gap or sign.
fn signs_as_spaces(name: Str) -> Text {
  spaced = visible_text(name, is_space: c => is_gap(c) or is_sign(c))
  if spaced.is_ascii() { return spaced.lower_ascii() }  // This is only for speed.

  // Signs go before NFKC, which makes ™ into "TM", and again after it, since it makes ⑴ into "(1)".
  unicode.name_key(visible_text(unicode.nfkc(spaced), is_space: c => c == ' ' or is_sign(c)))
}

fn visible_text(name: Str, is_space: fn(Char) -> Bool) -> Text {
  var shown = ""
  for c in name.chars {
    if is_space(c) { shown.push(' ') } else if is_visible(c) { shown.push_char(c) }
  }

  shown
}

// Case counts here, since Co isn't CO.
pub fn are_distinct_impurities(names: [Text]) -> Bool {
  claim result == names.all_distinct(name => plain_spelling(name))

  var seen = Set<Text>()
  for at, name in names {
    invariant every key: Text {
      seen.has(key) == any i in 0..at { plain_spelling(names[i]) == key }
    }

    if not seen.add(plain_spelling(name)) { return false }
  }

  true
}

pub fn has_letter_or_digit(name: Str) -> Bool {
  // The first test is only for speed. Most names have an ASCII letter or digit, which the second
  // would find too, but only after making a copy of the name.
  name.bytes.any(b => b.is_letter() or b.is_digit())
    or signs_as_spaces(name).chars.any(c => unicode.is_letter(c) or is_digit(c))
}

// The blank braille cell and the Hangul fillers aren't spaces to Unicode, but they print as spaces.
fn is_gap(c: Char) -> Bool { c.is_space() or c is '\u{2800}' | '\u{3164}' | '\u{ffa0}' }

fn is_visible(c: Char) -> Bool {
  not is_gap(c) and not unicode.is_default_ignorable(c) and not c.is_unsafe_to_print()
}

// This includes numerals that aren't decimal digits to Unicode, such as ❶ and 〇.
fn is_digit(c: Char) -> Bool {
  unicode.category(c) is :decimal_number | :letter_number | :other_number
}

// A punctuation mark or a symbol, as a reader sees it.
fn is_sign(c: Char) -> Bool {
  // These are apostrophes, primes and accents, though they're letters to Unicode.
  if c is '\u{2b9}'..='\u{2bf}' | '\u{2c6}'..='\u{2cf}' | '\u{2ee}' { return true }
  unicode.is_punctuation_or_symbol(c) and not shows_one_letter(c)
}

// Ⓐ and ⒜ are symbols to Unicode, and so are the radicals that a PDF gives for Chinese characters.
fn shows_one_letter(c: Char) -> Bool {
  if Int(c) < 0x80 { return false }  // This is only for speed.
  unicode.nfkc("{c}").char_list() is [letter] | ['(', letter, ')'] and unicode.is_letter(letter)
}

// With no letter to stand on, an accent looks like a symbol such as ´, and counts for nothing. This
// leaves out the marks of one script, such as Thai vowels.
fn is_accent(c: Char) -> Bool {
  unicode.category(c) is :nonspacing_mark | :spacing_mark | :enclosing_mark
    and unicode.script(c) is :inherited | :common
}

fn plain_punctuation(c: Char) -> Char {
  match c {
    '\u{2010}'..='\u{2015}' | '\u{2212}' => '-'
    '\u{2018}' | '\u{2019}' => '\''
    '\u{201c}' | '\u{201d}' => '"'
    else => c
  }
}
