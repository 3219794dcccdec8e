// Wrapping, joining and dropping fields. Each other subject has a file in tests/.

import ./tests/helpers { city, is_invisible, optional, person, postcode, region, room, street }

test "with room to spare, each field has a line and nothing is lost" {
  expect fit([person, street, postcode], room(9, 40)) == Layout {
    lines: ["Ada Lovelace", "12 North Harbor Street", "SW1Y 4JH"],
    sacrifices: [],
    cost: 0,
  }
}

test "a long field wraps at a space, and each break is paid for" {
  layout = fit([Field { ..street, wrap_cost: 4 }], room(3, 8))
  expect layout.lines == ["12 North", "Harbor", "Street"]
  wrap = Sacrifice { field: "street", change: :wrapped, cost: 4 }
  expect layout.sacrifices == [wrap, wrap] and layout.cost == 8
}

expect "{Sacrifice { field: "street", change: :wrapped, cost: 4 }}" == "street: wrapped (cost 4)"

test "by default a word is never cut, and a field with no wrap cost is never wrapped" {
  expect fit([street], room(9, 5)) fails DoesNotFit { .. }
  expect fit([Field { ..street, wrap_cost: none }], room(9, 21)) fails DoesNotFit { .. }
}

test "a protected field is never split" {
  expect fit([postcode], room(1, 8)).lines == ["SW1Y 4JH"]
  expect fit([postcode], room(9, 7)) fails DoesNotFit { .. }
}

test "a room can be as large as an Int" {
  expect fit([person, street], room(Int.max_value(), Int.max_value())).cost == 0
}

test "a free join is made when it fits, and its separator is left out when it doesn't" {
  expect fit([city, region], room(2, 15))
    == Layout { lines: ["Portland, Maine"], sacrifices: [], cost: 0 }
  expect fit([city, region], room(2, 14)).lines == ["Portland", "Maine"]
  expect fit([region], room(1, 15)).lines == ["Maine"]
}

test "a separator is printed even after the same punctuation" {
  fields = [
    Field { ..street, text: "12 Harbor Street," },
    Field { ..city, text: "London", join: Join { separator: ", " } },
  ]
  expect fit(fields, room(1, 30)).lines == ["12 Harbor Street,, London"]
}

test "a join that costs something is only made when it's needed" {
  fields = [city, Field { ..region, join: Join { cost: 3 } }]
  expect fit(fields, room(2, 40)).lines == ["Portland", "Maine"]
  expect fit(fields, room(1, 40)) == Layout {
    lines: ["Portland Maine"],
    sacrifices: [Sacrifice { field: "region", change: :joined, cost: 3 }],
    cost: 3,
  }
}

test "fields don't share a line without a join" {
  expect fit([person, city], room(1, 99)) fails DoesNotFit { .. }
}

test "a field only joins across a blank one that could have joined too" {
  blank = Field { ..city, text: "" }
  expect fit([person, blank, region], room(2, 40)).lines == ["Ada Lovelace", "Maine"]
  joining = Field { ..blank, join: Join {} }
  expect fit([person, joining, region], room(2, 40)).lines == ["Ada Lovelace, Maine"]
}

test "the cheapest optional field is the one that's dropped" {
  expect fit([optional(person, 9), optional(city, 5), postcode], room(2, 20)) == Layout {
    lines: ["Ada Lovelace", "SW1Y 4JH"],
    sacrifices: [Sacrifice { field: "city", change: :dropped, cost: 5 }],
    cost: 5,
  }
}

test "two cheap fields are dropped to save a dear one, but not if they add up to more" {
  lines_kept = fit([optional(street, 8), optional(person, 3), optional(city, 3)], room(2, 15)).lines
  expect lines_kept == ["12 North Harbor", "Street"]
  expect fit([optional(street, 6), optional(person, 3), optional(city, 3)], room(2, 15)).lines
    == ["Ada Lovelace", "Portland"]
}

test "a dropped field takes its separator with it" {
  fields = [city, optional(region, 1), Field { ..postcode, join: Join {} }]
  expect fit(fields, room(1, 17)).lines == ["Portland SW1Y 4JH"]
}

test "dropping a field doesn't let its neighbors share a line that it couldn't" {
  expect fit([person, optional(city, 1), region], room(1, 99)) fails DoesNotFit { .. }
}

test "the largest costs add up" {
  most = u32.max_value()
  expect fit([optional(person, most), optional(city, most)], room(0, 0)).cost == 8_589_934_590
}

test "any fields are refused, or keep all their text unless a loss is listed" (
  fields: List<Field>,
  space: Room,
) {
  layout = fit(fields, space) catch _ { return }
  if layout.sacrifices.any(made => made.change is :dropped | :abbreviated(_)) { return }

  // Every word that isn't blank is there, in order, and in one piece unless its split is listed.
  printed = layout.lines.join("\n")
  var rest = printed[..]
  for field in fields {
    may_split = field.split_cost is not none
      and field.wrap_cost is not none
      and field.importance is not :protected
    seen = if may_split { field.text.replace("\u{ad}", "") } else { field.text }
    is_raised = field.in_capitals and field.importance is not :protected
    text = if is_raised { unicode.upper(seen) } else { seen }
    for word in unicode.words(text) {
      if word.chars.all(char => char.is_space() or is_invisible(char)) { continue }
      is_split =
        layout.sacrifices.any(made => made.change is :split(whole) and whole.contains(word))
      pieces: List<Str> = if is_split { unicode.graphemes(word).list() } else { [word] }
      for piece in pieces {
        rest = rest.cut_text(piece).1 else panic("{word} is missing")
      }
    }
  }
}
