fn bare(name: Str) -> Text {
  bare_name(Vendor.named(name) else panic("the test has a bad name"))
}

test "names look alike whatever their punctuation, spaces and accents on Latin letters" {
  for code in 0..=0x1ffff {
    char = Char.of(u32(code)) else continue
    if char.is_unsafe_to_print() { continue }
    if unicode.category(char).label.starts_with("P") or char.is_space() {
      expect bare("A{char}na") == "ana"
    } else if unicode.script(char) is :latin {
      expect bare("{char}") == bare("{unicode.nfd("{char}").char_list()[0]}")
    }
  }

  expect bare("A\u{1dc4}na") == "ana"
}

test "names that differ in a letter, a digit or a vowel sign don't look alike" {
  (first, second) =
    each(("Ana", "Anna"), ("Jo 1", "Jo 2"), ("कमल", "कुमल"), ("王明", "王敏"), ("かな", "がな"))
  expect bare(first) != bare(second)
}
