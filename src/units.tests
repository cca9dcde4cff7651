import ./retyped { Strokes, letters_and_digits, retyped_name }

test "text is a name just when it has a letter or a digit" (strokes: Strokes) {
  typed = retyped_name(strokes).trim_prefix("X")
  expect (Name.of(typed) is none) == letters_and_digits(strokes).is_empty()

  gaps = strokes.map(stroke => retyped.Stroke { ..stroke, sign: :space })
  expect Name.of(retyped_name(gaps).trim_prefix("X")) is none
}

test "a symbol or an accent alone is blank, and a letter or a numeral in any form isn't" {
  expect Name.of(each("-", "?", "№", "\u{b4}", "\u{2bc}", "\u{301}", "\u{115f}", "\u{e000}"))
    is none
  expect Name.of(each("0", "甲", "Ⓐ", "²", "❶", "〇", "Ⅳ", "\u{661}")) is not none
}
