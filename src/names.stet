// Says which names read the same. Text that's pasted from a PDF or a spreadsheet, or typed on a
// Chinese keyboard, often differs from its plain spelling in ways that a reader doesn't notice.
import unicode

// The name without its invisible characters, with one space between words, and with the ordinary
// forms of its letters, digits, dashes and quotes.
fn plain_spelling(name: Str) -> Text {
  var shown = ""
  for c in name.chars {
    if is_gap(c) { shown.push(' ') } else if is_visible(c) { shown.push_char(c) }
  }

  var plain = ""
  for c in unicode.nfkc(shown).chars { plain.push_char(plain_punctuation(c)) }
  unicode.words(plain).join(" ")
}

// Two names have the same key if their plain spellings differ only in case.
pub fn name_key(name: Str) -> Text { unicode.name_key(plain_spelling(name)) }

// "PT. Mine Lab" and "PT MineLab" are one firm, though lots "1-11" and "11-1" aren't one lot.
pub fn laboratory_key(name: Str) -> Text { unicode.nfc(parts_that_count(name).join("")) }

// What's between the name's spaces, punctuation and symbols, in its plain spelling and one case.
fn parts_that_count(name: Str) -> List<Text> {
  // Symbols have to go first, since the plain spelling of ™ is "TM".
  var spaced = ""
  for c in name.chars {
    spaced.push_char(if is_sign(c) { ' ' } else { c })
  }

  // The plain spelling can bring new ones, since that of ⑴ is "(1)".
  var parts = List<Text>(), part = ""
  for c in name_key(spaced).chars {
    if c == ' ' or is_sign(c) {
      if not part.is_empty() { parts.push(replace(edit part, "")) }
    } else if not (part.is_empty() and is_accent(c)) {
      part.push_char(c)
    }
  }

  if not part.is_empty() { parts.push(part) }
  parts
}

// Case counts here, since Co isn't CO.
pub fn are_distinct_impurities(names: [Text]) -> Bool {
  claim result == names.all_distinct(name => plain_spelling(name))

  var seen = Set<Text>()
  for at, name in names {
    invariant every key: Text {
      seen.has(key) == any i in 0..at { plain_spelling(names[i]) == key }
    }

    if not seen.add(plain_spelling(name)) { return false }
  }

  true
}

pub fn shows_something(name: Str) -> Bool { name.chars.any(is_visible) }

// The blank braille cell and the Hangul fillers aren't spaces to Unicode, but they print as spaces.
fn is_gap(c: Char) -> Bool { c.is_space() or c is '\u{2800}' | '\u{3164}' | '\u{ffa0}' }

fn is_visible(c: Char) -> Bool {
  not is_gap(c) and not unicode.is_default_ignorable(c) and not c.is_unsafe_to_print()
}

// A punctuation mark or a symbol, as a reader sees it.
fn is_sign(c: Char) -> Bool {
  // These are apostrophes, primes and accents, though they're letters to Unicode.
  if c is '\u{2b9}'..='\u{2bf}' | '\u{2c6}'..='\u{2cf}' | '\u{2ee}' { return true }
  unicode.is_punctuation_or_symbol(c) and not shows_one_letter(c)
}

// Ⓐ and ⒜ are symbols to Unicode, and so are the radicals that a PDF gives for Chinese characters.
fn shows_one_letter(c: Char) -> Bool {
  unicode.nfkc("{c}").char_list() is [letter] | ['(', letter, ')'] and unicode.is_letter(letter)
}

// With no letter to stand on, an accent looks like a symbol such as ´, and counts for nothing. This
// leaves out the marks of one script, such as Thai vowels.
fn is_accent(c: Char) -> Bool {
  unicode.category(c) is :nonspacing_mark | :spacing_mark | :enclosing_mark
    and unicode.script(c) is :inherited | :common
}

fn plain_punctuation(c: Char) -> Char {
  match c {
    '\u{2010}'..='\u{2015}' | '\u{2212}' => '-'
    '\u{2018}' | '\u{2019}' => '\''
    '\u{201c}' | '\u{201d}' => '"'
    else => c
  }
}
