// Fields that no room would make acceptable, for a control character or a blank abbreviation.

import fieldfit { Abbreviation, Field, InvalidField, Join, Layout, fit }
import unicode
import ./helpers { chars_with, city, optional, person, postcode, refused, room, street }

fn is_invalid(field: Field) -> Bool {
  _ = fit([field], room(9, 99)) catch InvalidField(_) { return true }
  false
}

test "a control character never reaches a line" {
  field = each(
    Field { ..city, text: "Port\u{1b}land" },
    Field { ..city, text: "Port\u{2028}land", importance: :protected },
    Field { ..city, text: "Port\nland", importance: :protected },
    Field { ..city, join: Join { separator: "\t" } },
    Field { ..city, abbreviations: [Abbreviation { long: "Portland", short: "P\u{86}" }] },
  )
  expect fit([person, field], room(9, 99)) fails InvalidField {
    name: "city",
    problem: :control_character,
  }
}

// Unicode's own tables say which characters are controls, separate lines or set the direction, not
// the package's list. Three marks only act as a letter of their direction would.
test "every control character is refused wherever it could be printed, and no other is" {
  directions =
    chars_with("Bidi_Control").filter(char => char is not '\u{200e}' | '\u{200f}' | '\u{61c}')
  expect directions.size == 9
  spaces = chars_with("White_Space")
  for code in u32(0)..0x3100 {
    char = Char.of(code) else continue
    text = "a{char}b"
    is_control = unicode.category(char).label is "Cc" | "Zl" | "Zp" or directions.has(char)
    becomes_space = spaces.has(char)
    expect is_invalid(Field { ..postcode, text }) == is_control
    expect is_invalid(Field { ..city, join: Join { separator: text } }) == is_control
    expect is_invalid(Field { ..city, text }) == (is_control and not becomes_space)
    expect is_invalid(Field { ..city, abbreviations: [Abbreviation { long: "x", short: text }] })
      == (is_control and not becomes_space)
  }
}

test "a blank field is never invalid for its text, but may be for its separator" {
  blank = Field { ..each(city, postcode), text: each("\u{b}", "\u{85}", "\u{2028}", "\t\n") }
  expect fit([blank], room(0, 0)) == Layout { lines: [], sacrifices: [], cost: 0 }
  expect is_invalid(Field { ..blank, join: Join { separator: blank.text } })
}

fn city_and_postcode(text: Str) -> List<Field> {
  [Field { ..city, text }, Field { ..postcode, join: Join {} }]
}

test "a field that could turn the next one backward is refused, even if its marks are balanced" {
  text =
    each("London\u{202e}", "London\u{2067}", "\u{202b}London\u{202c}", "\u{2066}London\u{2069}")
  expect fit(city_and_postcode(text), room(1, 20)) fails InvalidField {
    name: "city",
    problem: :control_character,
  }
}

test "a right-to-left letter, or a mark that acts as a letter does, is printed and takes room" {
  text = "London{each("\u{200e}", "\u{200f}", "\u{61c}", "\u{5d0}", "\u{627}")}"
  expect fit(city_and_postcode(text), room(1, each(16, 20)))
    == Layout { lines: ["{text} SW1Y 4JH"], sacrifices: [], cost: 0 }
  expect refused(city_and_postcode(text), room(1, 15)) is some(["city"])
}

test "a blank abbreviation is refused" {
  side = each("", " ", "\u{ad}", "\u{200e} \u{200f}\u{61c}")
  blank =
    each(Abbreviation { long: "Portland", short: side }, Abbreviation { long: side, short: "P" })
  expect fit([Field { ..city, abbreviations: [blank] }], room(9, 99)) fails InvalidField {
    name: "city",
    problem: :blank_abbreviation,
  }
}

test "a control character is refused, though it's invisible" {
  expect fit([Field { name: "x", text: "\u{202e}" }], room(1, 9)) fails InvalidField {
    name: "x",
    problem: :control_character,
  }
}

test "an invisible short form is refused" {
  road = Field {
    name: "x",
    text: "Road",
    abbreviations: [Abbreviation { long: "Road", short: "\u{3164}" }],
  }

  expect fit([road], room(1, 9)) fails InvalidField { name: "x", problem: :blank_abbreviation }
}

test "the first invalid field is named, even if it's optional and nothing would fit" {
  blank = Field { ..optional(street, 0), abbreviations: [Abbreviation { long: "x", short: "" }] }
  control = Field { ..city, text: "Port\u{7f}land" }
  space = each(room(9, 99), room(0, 0))
  expect fit([person, blank, control], space) fails InvalidField {
    name: "street",
    problem: :blank_abbreviation,
  }

  expect fit([person, control, blank], space) fails InvalidField {
    name: "city",
    problem: :control_character,
  }
}

expect "{InvalidField { name: "city", problem: :blank_abbreviation }}"
  == "the field city has an abbreviation with a blank side"

expect "{InvalidField { name: "city", problem: :control_character }}"
  == "the field city has a control character that would be printed"
