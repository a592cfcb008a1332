fn vendor(name: Str) -> Vendor { Vendor.named(name) else panic("the test has a bad name") }

test "case, spacing and the way that an accent was typed don't make another vendor" {
  expect vendor(" JOSE\u{301}\u{a0} Silva ").key == vendor("José Silva").key
  expect vendor(" José   Silva ").name == "José Silva"
  expect vendor("Jose Silva").key != vendor("José Silva").key
  expect Vendor.named(each("", " ", "a\u{1b}b")) is none
}

test "no character's case, and no character that can't be seen, makes another vendor" {
  plain = vendor("Ana").key
  for code in 0..=0x10ffff {
    char = Char.of(u32(code)) else continue
    if char.is_unsafe_to_print() and not unicode.is_default_ignorable(char) { continue }
    if unicode.is_default_ignorable(char) or char.is_space() {
      expect vendor("{char} Ana {char}").key == plain
      expect Vendor.named("{char} {char}") is none
    } else if unicode.is_upper(char) or unicode.is_lower(char) {
      for other in [unicode.upper("{char}"), unicode.lower("{char}")] {
        expect vendor(other).key == vendor("{char}").key
      }
    }
  }
}

// A letter as it's written in small letters and in capitals. Turkish has its own capitals for i.
table Letter | forms: List<Text> {
  a          | ["a", "A"]
  a_acute    | ["á", "Á", "a\u{301}", "A\u{301}"]
  i          | ["i", "I", "ı", "İ", "I\u{307}"]
  i_acute    | ["í", "Í", "ı\u{301}"]
  z          | ["z", "Z"]
  z_dot      | ["ż", "Ż", "Z\u{307}"]
  sigma      | ["σ", "ς", "Σ"]
  reh        | ["ر"]
}

table Unseen | text: Str {
  nothing    | ""
  space      | "\u{200b}"
  non_joiner | "\u{200c}"
  hyphen     | "\u{ad}"
  mark       | "\u{feff}"
}

type Form = Int where 0 <= it < 60
data Typed { letter: Letter, form: Form, then: Unseen }

fn key_of(typed: [Typed]) -> Text {
  name = typed.map(each => {
    forms = each.letter.forms
    forms[each.form % forms.size] + each.then.text
  })

  vendor(name.join("")).key
}

test "two names are one vendor just if they have the same letters" (
  first: [Typed; 3],
  second: [Typed; 3],
) {
  retyped = List.filled_by(3, at => Typed { ..second[at], letter: first[at].letter })
  expect key_of(retyped) == key_of(first)

  for letter in Letter.all {
    changed = [retyped[0], Typed { ..retyped[1], letter }, retyped[2]]
    expect (key_of(changed) == key_of(first)) == (letter == first[1].letter)
  }
}
