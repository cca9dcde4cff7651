import ./retyped { Strokes, read_the_same, retyped_name }

test "text is a name just when some of it shows" (strokes: Strokes) {
  typed = retyped_name(strokes).trim_prefix("X")
  expect (Name.of(typed) is none) == read_the_same(strokes, [])

  gaps = strokes.map(stroke => retyped.Stroke { ..stroke, sign: :space })
  expect Name.of(retyped_name(gaps).trim_prefix("X")) is none
}
