// Generated names, and other ways to type them that a reader would take for the same name.
import unicode

pub table Sign | plain: Str | others: Str {
  a            | "A"        | "\u{ff21},\u{1d400}"
  e_acute      | "\u{c9}"   | "E\u{301},\u{ff25}\u{301}"
  jin          | "\u{91d1}" | "\u{f90a},\u{2fa6}"
  one          | "1"        | "\u{ff11}"
  two          | "2"        | "\u{ff12},\u{2082}"
  space        | " "        | "  ,\t,\u{a0},\u{2009},\u{3000},\u{2800},\u{3164}"
  hyphen       | "-"        | "\u{2010},\u{2011},\u{2013},\u{2014},\u{2212},\u{ff0d}"
  dot          | "."        | "\u{ff0e}"
  apostrophe   | "'"        | "\u{2018},\u{2019},\u{ff07}"
  quote        | "\""       | "\u{201c},\u{201d}"
  slash        | "/"        | "\u{ff0f}"
  trademark    | "\u{2122}" | "\u{2122}\u{fe0f}"
}

// Characters that show nothing, and take up no room.
const invisibles: Str = "\u{1},\u{ad},\u{34f},\u{61c},\u{200b},\u{200e},\u{202c},\u{fe0f},\u{feff}"

// One sign of a name, which form of it is typed, and what's pasted in after it.
pub data Stroke { sign: Sign, form: u8, invisible: u8? }
pub type Strokes = List<Stroke> where it.size <= 6

fn pick(choices: Str, number: u8) -> Text {
  forms = choices.split(',').list()
  forms[Int(number) % forms.size]
}

// Every name begins with an X, so that none is blank.
pub fn plain_name(strokes: [Stroke]) -> Text {
  "X" + strokes.map(stroke => stroke.sign.plain).join("")
}

pub fn retyped_name(strokes: [Stroke]) -> Text {
  var name = "X"
  for stroke in strokes {
    name.add(pick("{stroke.sign.plain},{stroke.sign.others}", stroke.form))
    if stroke.invisible is some(number) { name.add(pick(invisibles, number)) }
  }

  name
}

// Whether two names have the same words, however they're typed.
pub fn read_the_same(one: [Stroke], other: [Stroke]) -> Bool {
  plain_name(one).words().list() == plain_name(other).words().list()
}

pub fn letters_and_digits(strokes: [Stroke]) -> List<Sign> {
  strokes.map(stroke => stroke.sign).filter(sign => sign is :a | :e_acute | :jin | :one | :two)
}

// Whether two names have the same letters and digits, with breaks between the same digits.
pub fn are_one_label(one: [Stroke], other: [Stroke]) -> Bool {
  letters_and_digits(one) == letters_and_digits(other) and numbers_in(one) == numbers_in(other)
}

// Each unbroken run of digits.
fn numbers_in(strokes: [Stroke]) -> List<Text> {
  digits = strokes.map(stroke => if stroke.sign is :one | :two { stroke.sign.plain } else { " " })
  digits.join("").words().map(number => "{number}")
}

// For each letter that has another case, two names that differ only in that.
pub fn names_in_two_cases() -> List<(Text, Text)> {
  var pairs = List<(Text, Text)>()
  for code in 0..0x2_0000 {
    c = Char.of(u32(code)) else continue
    for other in [unicode.upper_char(c), unicode.lower_char(c)] {
      if other == c or not unicode.equals_no_case("{c}", "{other}") { continue }
      pairs.push(("X{c}", "X{other}"))
    }
  }

  pairs
}
