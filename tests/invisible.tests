// Text that has only Unicode's default ignorable characters.

import fieldfit { Abbreviation, DoesNotFit, Field, InvalidField, Layout, fit }
import ./helpers { is_invisible, room }

fn field(text: Str) -> Field { Field { name: "x", text } }

test "an invisible field doesn't push out a real one" {
  invisible = Field {
    ..field(each("\u{3164}", "\u{fe0f}", "\u{2063}")),
    importance: each(:required, :protected),
  }

  fields = [
    field("Ada"),
    invisible,
    Field { ..field("Globe"), importance: :optional(5) },
    field("London"),
  ]
  expect fit(fields, room(3, 10))
    == Layout { lines: ["Ada", "Globe", "London"], sacrifices: [], cost: 0 }
}

test "an invisible word is removed, but not an invisible part of a word" {
  expect fit([field("Ada \u{3164} Byron")], room(1, 9)).lines == ["Ada Byron"]
  expect fit([field("葛\u{e0100}飾区")], room(1, 3)).lines == ["葛\u{e0100}飾区"]
}

test "a control character is refused, though it's invisible" {
  expect fit([field("\u{202e}")], room(1, 9)) fails InvalidField {
    name: "x",
    problem: :control_character,
  }
}

test "an invisible short form is refused" {
  road = Field {
    ..field("Road"),
    abbreviations: [Abbreviation { long: "Road", short: "\u{3164}" }],
  }

  expect fit([road], room(1, 9)) fails InvalidField { name: "x", problem: :blank_abbreviation }
}

test "a Hangul filler isn't a letter when a word is split" {
  text = each("abc-\u{3164}", "\u{3164}-abc", "abc\u{ad}\u{ffa0}\u{ffa0}", "\u{115f}\u{ad}abcd")
  expect fit([Field { ..field(text), split_cost: 1 }], room(2, 4)) fails DoesNotFit { .. }
}

test "of all characters, just the white space and the invisible ones need no room" {
  set_time_limit(120s)
  for code in u32(0)..0x11_0000 {
    char = Char.of(code) else continue
    optional = Field { ..field("{char}"), importance: :optional(1) }
    is_blank = (fit([optional], room(0, 0)).cost == 0) catch InvalidField(_) { false }
    expect is_blank == (char.is_space() or is_invisible(char))
  }
}
