import ./retyped { names_in_two_cases }

test "no letter's case changes a caseless spelling" {
  for (one, other) in names_in_two_cases() {
    expect caseless_spelling(one) == caseless_spelling(other)
  }
}

// Every character in this general category of Unicode's.
fn characters_in(category: Str) -> List<Char> {
  ranges = unicode.category_ranges(category) else panic("that's a category")
  var found = List<Char>()
  for ends in ranges.chunks(2) {
    for code in ends[0]..=ends[1] { found.push(Char.of(u32(code)) else continue) }
  }

  found
}

// Every space, punctuation mark and symbol, except those that show one letter, such as Ⓐ.
fn signs() -> List<Char> {
  (characters_in("Z") + characters_in("P") + characters_in("S")).filter(c => {
    shown = unicode.nfkc("{c}").char_list()
    not (shown is [letter] | ['(', letter, ')'] and unicode.is_letter(letter))
  })
}

test "no space, punctuation mark or symbol makes a new laboratory" {
  for c in signs() {
    for sign in ["{c}", unicode.nfd("{c}")] {
      typed = "{sign}Ma{sign}ruf 1{sign}2{sign}"
      expect (sign, laboratory_key(typed)) == (sign, laboratory_key("Maruf 12"))
    }
  }
}

test "nor does an apostrophe or an accent that Unicode counts as a letter or a mark" {
  sign = each("\u{2b9}", "\u{2bb}", "\u{2bc}", "\u{2c6}", "\u{2ca}", "\u{2ee}", " \u{301}")
  expect laboratory_key("Ma{sign}ruf Lab") == laboratory_key("Ma'ruf Lab")
}

test "in a label, every space, punctuation mark or symbol counts only between digits" {
  for c in signs() {
    expect (c, label_key("{c}T{c}T{c}1{c}{c}11{c}")) == (c, label_key("TT1-11"))
  }
}

test "a space inside a syllable doesn't make a new laboratory" {
  (start, end) = each(("\u{915}", "\u{93f}"), ("\u{e17}", "\u{e33}"), ("\u{3131}", "\u{314f}"))
  expect laboratory_key("{start} {end}") == laboratory_key("{start}{end}")
  expect laboratory_key("{start} {end}") != laboratory_key(start)
}

test "a symbol that shows one letter is that letter" {
  (symbol, letter) = each(("Ⓐ", "A"), ("⒜", "(a)"), ("㈱", "(株)"), ("\u{2fa6}", "金"))
  expect laboratory_key("Lab {symbol}") == laboratory_key("Lab {letter}")
  expect laboratory_key("Lab {symbol}") != laboratory_key("Lab")
}
