test "no letter's case makes a new name" {
  for code in 0..0x2_0000 {
    c = Char.of(u32(code)) else continue
    for other in [unicode.upper_char(c), unicode.lower_char(c)] {
      if other == c or not unicode.equals_no_case("{c}", "{other}") { continue }
      expect name_key("X{c}") == name_key("X{other}")
    }
  }
}
