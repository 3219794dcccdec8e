// White space, and the characters that don't show.

import fieldfit { Abbreviation, Field, InvalidField, Join, Layout, Sacrifice, fit }
import ./helpers {
  chars_with, city, fitted_street, is_invisible, optional, person, postcode, refused, region, room,
  street,
}

test "blank fields need no room" {
  expect fit([], room(0, 0)).lines.is_empty()
  blanks = [Field { ..person, text: "" }, Field { ..postcode, text: " " }]
  expect fit(blanks, room(0, 0)) == Layout { lines: [], sacrifices: [], cost: 0 }
}

test "white space is tidied, except in a protected field" {
  expect fit([Field { ..person, text: " Ada\r\n\tKing " }], room(1, 8)).lines == ["Ada King"]
  expect fit([Field { ..postcode, text: "N1  9GU" }], room(1, 8)).lines == ["N1  9GU"]
}

test "an ideographic space parts words, except in a protected field" {
  name = Field { ..person, text: "長谷川\u{3000}健太郎" }
  expect fit([name], room(2, 4)) == Layout {
    lines: ["長谷川", "健太郎"],
    sacrifices: [Sacrifice { field: "person", change: :wrapped, cost: 1 }],
    cost: 1,
  }

  expect fit([name], room(1, 7)) == Layout { lines: ["長谷川 健太郎"], sacrifices: [], cost: 0 }
  expect fit([Field { ..name, importance: :protected }], room(1, 7)).lines == [name.text]
}

test "a word processor's line break becomes a space, except in a protected field" {
  fields = [
    Field { ..street, text: "Flat 2\u{b}12 Harbor Road" },
    Field { name: "company", text: "\u{2028}", importance: :optional(5) },
  ]
  expect fit(fields, room(1, 30))
    == Layout { lines: ["Flat 2 12 Harbor Road"], sacrifices: [], cost: 0 }
  expect fit([Field { ..postcode, text: "SW1Y\u{2028}4JH" }], room(1, 30)) fails InvalidField {
    name: "postcode",
    problem: :control_character,
  }
}

test "each of Unicode's spaces is tidied, and only the no-break ones hold words together" {
  for space in chars_with("White_Space") {
    is_no_break = space is '\u{a0}' | '\u{2007}' | '\u{202f}'
    text = "{space}a{space}{space}b{space} c{space}"
    expect fit([Field { ..city, text }], room(1, 6)).lines
      == [if is_no_break { "a{space}{space}b c" } else { "a b c" }]
  }
}

test "a trailing no-break space doesn't stop a word from being shortened" {
  forms = [Abbreviation { long: "Street", short: "St" }]
  expect fitted_street("12 Harbor Street\u{a0}", forms, room(1, 12)) == (["12 Harbor St"], 1)
}

test "a no-break space holds its words together, unless its run has another kind of space" {
  expect fitted_street("PO Box\u{a0}7", [], room(2, 6)) == (["PO", "Box\u{a0}7"], 1)
  expect fitted_street("PO Box\u{a0} 7", [], room(2, 6)) == (["PO Box", "7"], 1)
  expect fitted_street("Box\u{2007}\u{202f}7", [], room(2, 6)) == (["Box\u{2007}\u{202f}7"], 0)
  expect fitted_street("Box\u{a0}\u{3000}\u{202f}7", [], room(2, 6)) == (["Box 7"], 0)
}

test "a separator keeps its white space" {
  fields = [city, Field { ..region, join: Join { separator: "\u{a0}\u{3000}" } }]
  expect fit(fields, room(1, 15)).lines == ["Portland\u{a0}\u{3000}Maine"]
}

test "a blank word doesn't get a line to itself" {
  blank = each("\u{a0}", "\u{200b}", "\u{3000}", "\u{2003}", "\u{feff}\u{a0}\u{2060}")
  expect fit([Field { ..person, text: each("Ada {blank}", "{blank} Ada") }], room(2, 3))
    == Layout { lines: ["Ada"], sacrifices: [], cost: 0 }
}

test "a soft hyphen or a direction mark gets no line to itself, as a word or as a field" {
  mark = each("\u{200e}", "\u{200f}", "\u{61c}", "\u{ad}")
  ada = Layout { lines: ["Ada"], sacrifices: [], cost: 0 }
  expect fit([Field { ..person, text: "Ada {mark}" }], room(2, 3)) == ada
  blank = Field { ..each(street, postcode, optional(street, 1)), text: each(mark, "{mark}\t") }
  expect fit([Field { ..person, text: "Ada" }, blank], room(each(1, 2), 3)) == ada
}

test "a direction mark is still printed in a word that has something else" {
  fields = [
    Field { ..person, text: "Ada" },
    Field { ..street, text: "\u{200e}\u{ad}" },
    Field { ..city, text: "London\u{200f}" },
  ]
  expect fit(fields, room(2, 7))
    == Layout { lines: ["Ada", "London\u{200f}"], sacrifices: [], cost: 0 }
}

test "a zero-width space in a word is kept, and isn't a place to wrap" {
  name = Field { ..person, text: "Ada\u{200b}King" }
  expect fit([name], room(2, 8)).lines == [name.text]
  expect refused([name], room(2, 7)) is some(["person"])
}

fn field(text: Str) -> Field { Field { name: "x", text } }

test "an invisible field doesn't push out a real one" {
  invisible = Field {
    ..field(each("\u{3164}", "\u{fe0f}", "\u{2063}")),
    importance: each(:required, :protected),
  }

  fields = [
    field("Ada"),
    invisible,
    Field { ..field("Globe"), importance: :optional(5) },
    field("London"),
  ]
  expect fit(fields, room(3, 10))
    == Layout { lines: ["Ada", "Globe", "London"], sacrifices: [], cost: 0 }
}

test "an invisible word is removed, but not an invisible part of a word" {
  expect fit([field("Ada \u{3164} Byron")], room(1, 9)).lines == ["Ada Byron"]
  expect fit([field("葛\u{e0100}飾区")], room(1, 3)).lines == ["葛\u{e0100}飾区"]
}

test "of all characters, just the white space and the invisible ones need no room" {
  set_time_limit(120s)
  for code in u32(0)..0x11_0000 {
    char = Char.of(code) else continue
    optional = Field { ..field("{char}"), importance: :optional(1) }
    is_blank = (fit([optional], room(0, 0)).cost == 0) catch InvalidField(_) { false }
    expect is_blank == (char.is_space() or is_invisible(char))
  }
}
