// How characters are counted, including those that merge into one.

import fieldfit { Field, Join, fit }
import unicode
import ./helpers { city, person, refused, room }

test "a letter with a combining accent is one character" {
  expect fit([Field { ..person, text: "Zoe\u{308} Müller" }], room(1, 10)).cost == 0
}

test "half-width katakana's voicing marks aren't counted" {
  building = Field { name: "building", text: "ｶﾞｲｴﾝﾏｴﾋﾞﾙﾃﾞｨﾝｸﾞ" }
  expect fit([building], room(1, 12)).lines == [building.text]
  expect refused([building], room(1, 11)) is some(["building"])
}

test "characters that would merge across a join are counted apart" {
  fields = [
    Field { ..person, text: "e" },
    Field { ..city, text: "\u{301}", join: Join { separator: "" } },
  ]
  expect fit(fields, room(1, 2)).lines == ["e\u{301}"]
  expect refused(fields, room(1, 1)) is some(["city"])
}

// These can merge with what's beside them into one character.
const merging: List<Text> = [
  "e",
  "\u{301}",
  "\u{600}",
  "🇫",
  "🇫🇷",
  "👩\u{200d}",
  "🚀",
  "\u{1100}",
  "\u{1161}",
]

test "characters that merge across a join or a space don't overrun a line" {
  for left in merging {
    for right in merging {
      fields = [
        Field { ..person, text: left },
        Field { ..city, text: "{right} {left}", join: Join { separator: "" } },
      ]
      for width in 1..=4 {
        expect fit(fields, room(3, width)).lines.all(line => unicode.grapheme_count(line) <= width)
      }
    }
  }
}

// One character of each kind that Unicode's rules for grapheme clusters tell apart.
const kinds = "a\r\n\u{200b}\u{301}\u{200c}\u{200d}\u{600}\u{903}\u{915}\u{94d}\u{1100}\u{1161}\u{11a8}\u{ac00}\u{ac01}🇫🚀"

// Tries each text that begins with `start` and has up to `more` other characters, at each cut.
fn is_never_wider(start: Str, more: Size) -> Bool {
  max_depth 9

  width = unicode.grapheme_count(start)
  for cut in 1..start.size {
    if not start.is_boundary(cut) { continue }
    if width > unicode.grapheme_count(start[..cut]) + unicode.grapheme_count(start[cut..]) {
      return false
    }
  }

  more == 0 or kinds.chars.all(char => is_never_wider("{start}{char}", more - 1))
}

// The proof that no line is too wide rests on these two.
test "joined text is never wider than its parts" { expect is_never_wider("", 4) }

test "long joined text, such as a run of flags or a family, is never wider than its parts" (
  left: List<u8>,
  right: List<u8>,
) {
  chars = kinds.char_list()
  parts = [left, right].map(picks => picks.map(pick => "{chars[Int(pick) % chars.size]}").join(""))
  expect is_never_wider(parts.join(each("", "🇫🇫🇫🇫🇫", "🚀\u{301}\u{200d}🚀\u{200d}")), 0)
}
