// Wrapping, joining and dropping fields. Each other subject has a file in tests/.

import ./tests/helpers {
  city, is_invisible, north, optional, person, postcode, refused, region, room, st, street,
}

test "with room to spare, each field has a line and nothing is lost" {
  expect fit([person, street, postcode], room(9, 40)) == Layout {
    lines: ["Ada Lovelace", "12 North Harbor Street", "SW1Y 4JH"],
    sacrifices: [],
    cost: 0,
  }
}

test "a long field wraps at a space, and each break is paid for" {
  layout = fit([Field { ..street, wrap_cost: 4 }], room(3, 8))
  expect layout.lines == ["12 North", "Harbor", "Street"]
  wrap = Sacrifice { field: "street", change: :wrapped, cost: 4 }
  expect layout.sacrifices == [wrap, wrap] and layout.cost == 8
}

expect "{Sacrifice { field: "street", change: :wrapped, cost: 4 }}" == "street: wrapped (cost 4)"

test "by default a word is never cut, and a field with no wrap cost is never wrapped" {
  expect fit([street], room(9, 5)) fails DoesNotFit { .. }
  expect fit([Field { ..street, wrap_cost: none }], room(9, 21)) fails DoesNotFit { .. }
}

test "a protected field is never split" {
  expect fit([postcode], room(1, 8)).lines == ["SW1Y 4JH"]
  expect fit([postcode], room(9, 7)) fails DoesNotFit { .. }
}

test "a letter with a combining accent is one character" {
  expect fit([Field { ..person, text: "Zoe\u{308} Müller" }], room(1, 10)).cost == 0
}

test "half-width katakana's voicing marks aren't counted" {
  building = Field { name: "building", text: "ｶﾞｲｴﾝﾏｴﾋﾞﾙﾃﾞｨﾝｸﾞ" }
  expect fit([building], room(1, 12)).lines == [building.text]
  expect refused([building], room(1, 11)) is some(["building"])
}

test "a room can be as large as an Int" {
  expect fit([person, street], room(Int.max_value(), Int.max_value())).cost == 0
}

test "a free join is made when it fits, and its separator is left out when it doesn't" {
  expect fit([city, region], room(2, 15))
    == Layout { lines: ["Portland, Maine"], sacrifices: [], cost: 0 }
  expect fit([city, region], room(2, 14)).lines == ["Portland", "Maine"]
  expect fit([region], room(1, 15)).lines == ["Maine"]
}

test "a separator is printed even after the same punctuation" {
  fields = [
    Field { ..street, text: "12 Harbor Street," },
    Field { ..city, text: "London", join: Join { separator: ", " } },
  ]
  expect fit(fields, room(1, 30)).lines == ["12 Harbor Street,, London"]
}

test "a join that costs something is only made when it's needed" {
  fields = [city, Field { ..region, join: Join { cost: 3 } }]
  expect fit(fields, room(2, 40)).lines == ["Portland", "Maine"]
  expect fit(fields, room(1, 40)) == Layout {
    lines: ["Portland Maine"],
    sacrifices: [Sacrifice { field: "region", change: :joined, cost: 3 }],
    cost: 3,
  }
}

test "fields don't share a line without a join" {
  expect fit([person, city], room(1, 99)) fails DoesNotFit { .. }
}

test "a field only joins across a blank one that could have joined too" {
  blank = Field { ..city, text: "" }
  expect fit([person, blank, region], room(2, 40)).lines == ["Ada Lovelace", "Maine"]
  joining = Field { ..blank, join: Join {} }
  expect fit([person, joining, region], room(2, 40)).lines == ["Ada Lovelace, Maine"]
}

test "the cheapest optional field is the one that's dropped" {
  expect fit([optional(person, 9), optional(city, 5), postcode], room(2, 20)) == Layout {
    lines: ["Ada Lovelace", "SW1Y 4JH"],
    sacrifices: [Sacrifice { field: "city", change: :dropped, cost: 5 }],
    cost: 5,
  }
}

test "two cheap fields are dropped to save a dear one, but not if they add up to more" {
  lines_kept = fit([optional(street, 8), optional(person, 3), optional(city, 3)], room(2, 15)).lines
  expect lines_kept == ["12 North Harbor", "Street"]
  expect fit([optional(street, 6), optional(person, 3), optional(city, 3)], room(2, 15)).lines
    == ["Ada Lovelace", "Portland"]
}

test "a dropped field takes its separator with it" {
  fields = [city, optional(region, 1), Field { ..postcode, join: Join {} }]
  expect fit(fields, room(1, 17)).lines == ["Portland SW1Y 4JH"]
}

test "dropping a field doesn't let its neighbors share a line that it couldn't" {
  expect fit([person, optional(city, 1), region], room(1, 99)) fails DoesNotFit { .. }
}

test "the largest costs add up" {
  most = u32.max_value()
  expect fit([optional(person, most), optional(city, most)], room(0, 0)).cost == 8_589_934_590
}

test "a refusal names each field that's too wide, and no optional one" {
  expect refused([person, optional(city, 1), street, postcode], room(9, 7))
    is some(["person", "postcode"])
}

test "when lines run out, protected fields get them first, and then earlier ones" {
  fields = [person, street, city, postcode]
  expect refused(fields, room(3, 30)) is some(["city"])
  expect refused(fields, room(2, 30)) is some(["street", "city"])
  expect refused(fields, room(0, 30)) is some(["person", "street", "city", "postcode"])
}

test "a field isn't named just because one before it is" {
  expect refused([person, street, city], room(2, 15)) is some(["street"])
}

expect "{DoesNotFit { fields: ["street", "city"] }}" == "there's no room for street, city"

test "a thousand words are laid out, or refused" {
  fields =
    List.filled(250, Field { ..street, join: Join {}, wrap_cost: none, abbreviations: [north, st] })

  // A line of 79 holds five of these, and only with both abbreviations.
  expect fit(fields, room(50, 79)).cost == 250 * 5
  expect refused(fields, room(10, 79))?.size == 200
}

// These can merge with what's beside them into one character.
const merging: List<Text> = [
  "e",
  "\u{301}",
  "\u{600}",
  "🇫",
  "🇫🇷",
  "👩\u{200d}",
  "🚀",
  "\u{1100}",
  "\u{1161}",
]

test "characters that merge across a join or a space don't overrun a line" {
  for left in merging {
    for right in merging {
      fields = [
        Field { ..person, text: left },
        Field { ..city, text: "{right} {left}", join: Join { separator: "" } },
      ]
      for width in 1..=4 {
        expect fit(fields, room(3, width)).lines.all(line => unicode.grapheme_count(line) <= width)
      }
    }
  }
}

// One character of each kind that Unicode's rules for grapheme clusters tell apart.
const kinds = "a\r\n\u{200b}\u{301}\u{200c}\u{200d}\u{600}\u{903}\u{915}\u{94d}\u{1100}\u{1161}\u{11a8}\u{ac00}\u{ac01}🇫🚀"

// Tries each text that begins with `start` and has up to `more` other characters, at each cut.
fn is_never_wider(start: Str, more: Size) -> Bool {
  max_depth 9

  width = unicode.grapheme_count(start)
  for cut in 1..start.size {
    if not start.is_boundary(cut) { continue }
    if width > unicode.grapheme_count(start[..cut]) + unicode.grapheme_count(start[cut..]) {
      return false
    }
  }

  more == 0 or kinds.chars.all(char => is_never_wider("{start}{char}", more - 1))
}

// The proof that no line is too wide rests on these two.
test "joined text is never wider than its parts" { expect is_never_wider("", 4) }

test "nor is longer text, such as a run of flags or a family" (left: List<u8>, right: List<u8>) {
  chars = kinds.char_list()
  parts = [left, right].map(picks => picks.map(pick => "{chars[Int(pick) % chars.size]}").join(""))
  expect is_never_wider(parts.join(each("", "🇫🇫🇫🇫🇫", "🚀\u{301}\u{200d}🚀\u{200d}")), 0)
}

test "characters that would merge across a join are counted apart" {
  fields = [
    Field { ..person, text: "e" },
    Field { ..city, text: "\u{301}", join: Join { separator: "" } },
  ]
  expect fit(fields, room(1, 2)).lines == ["e\u{301}"]
  expect refused(fields, room(1, 1)) is some(["city"])
}

test "any fields are refused, or keep all their text unless a loss is listed" (
  fields: List<Field>,
  space: Room,
) {
  layout = fit(fields, space) catch _ { return }
  if layout.sacrifices.any(made => made.change is :dropped | :abbreviated(_)) { return }

  // Every word that isn't blank is there, in order, and in one piece unless its split is listed.
  printed = layout.lines.join("\n")
  var rest = printed[..]
  for field in fields {
    may_split = field.split_cost is not none
      and field.wrap_cost is not none
      and field.importance is not :protected
    seen = if may_split { field.text.replace("\u{ad}", "") } else { field.text }
    is_raised = field.in_capitals and field.importance is not :protected
    text = if is_raised { unicode.upper(seen) } else { seen }
    for word in unicode.words(text) {
      if word.chars.all(char => char.is_space() or is_invisible(char)) { continue }
      is_split =
        layout.sacrifices.any(made => made.change is :split(whole) and whole.contains(word))
      pieces: List<Str> = if is_split { unicode.graphemes(word).list() } else { [word] }
      for piece in pieces {
        rest = rest.cut_text(piece).1 else panic("{word} is missing")
      }
    }
  }
}
