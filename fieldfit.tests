fn room(lines: Count, width: Count) -> Room { Room { lines, width } }

const person = Field { name: "person", text: "Ada Lovelace" }
const street = Field { name: "street", text: "12 North Harbor Street" }
const city = Field { name: "city", text: "Portland" }
const region = Field { name: "region", text: "Maine", join: Join { separator: ", " } }
const postcode = Field { name: "postcode", text: "SW1Y 4JH", importance: :protected }

test "with room to spare, each field has a line and nothing is lost" {
  expect fit([person, street, postcode], room(9, 40)) == Layout {
    lines: ["Ada Lovelace", "12 North Harbor Street", "SW1Y 4JH"],
    sacrifices: [],
    cost: 0,
  }
}

test "a long field wraps at a space, and each break is paid for" {
  layout = fit([Field { ..street, wrap_cost: 4 }], room(3, 8))
  expect layout.lines == ["12 North", "Harbor", "Street"]
  wrap = Sacrifice { field: "street", change: :wrapped, cost: 4 }
  expect layout.sacrifices == [wrap, wrap] and layout.cost == 8
}

test "a wrapped field fills its earlier lines first" {
  expect fit([street], room(2, 21)).lines == ["12 North Harbor", "Street"]
  expect fit([street, postcode], room(3, 21)).lines == ["12 North Harbor", "Street", "SW1Y 4JH"]
}

test "a word is never cut, and a field with no wrap cost is never wrapped" {
  expect fit([street], room(9, 5)) fails DoesNotFit { .. }
  expect fit([Field { ..street, wrap_cost: none }], room(9, 21)) fails DoesNotFit { .. }
}

test "a protected field is never split" {
  expect fit([postcode], room(1, 8)).lines == ["SW1Y 4JH"]
  expect fit([postcode], room(9, 7)) fails DoesNotFit { .. }
}

test "white space is tidied, except in a protected field" {
  expect fit([Field { ..person, text: " Ada\r\n\tKing " }], room(1, 8)).lines == ["Ada King"]
  expect fit([Field { ..postcode, text: "N1  9GU" }], room(1, 8)).lines == ["N1  9GU"]
}

test "a no-break space holds its words together" {
  expect fit([Field { ..street, text: "PO Box\u{a0}7" }], room(2, 6)).lines == ["PO", "Box\u{a0}7"]
}

test "a letter with a combining accent is one character" {
  expect fit([Field { ..person, text: "Zoe\u{308} Müller" }], room(1, 10)).cost == 0
}

test "blank fields need no room" {
  expect fit([], room(0, 0)).lines.is_empty()
  blanks = [Field { ..person, text: "" }, Field { ..postcode, text: " " }]
  expect fit(blanks, room(0, 0)) == Layout { lines: [], sacrifices: [], cost: 0 }
}

test "a room can be as large as an Int" {
  expect fit([person, street], room(Int.max_value(), Int.max_value())).cost == 0
}

test "a free join is made when it fits, and its separator is left out when it doesn't" {
  expect fit([city, region], room(2, 15))
    == Layout { lines: ["Portland, Maine"], sacrifices: [], cost: 0 }
  expect fit([city, region], room(2, 14)).lines == ["Portland", "Maine"]
  expect fit([region], room(1, 15)).lines == ["Maine"]
}

test "a join that costs something is only made when it's needed" {
  fields = [city, Field { ..region, join: Join { cost: 3 } }]
  expect fit(fields, room(2, 40)).lines == ["Portland", "Maine"]
  expect fit(fields, room(1, 40)) == Layout {
    lines: ["Portland Maine"],
    sacrifices: [Sacrifice { field: "region", change: :joined, cost: 3 }],
    cost: 3,
  }
}

test "fields don't share a line without a join" {
  expect fit([person, city], room(1, 99)) fails DoesNotFit { .. }
}

test "a field only joins across a blank one that could have joined too" {
  blank = Field { ..city, text: "" }
  expect fit([person, blank, region], room(2, 40)).lines == ["Ada Lovelace", "Maine"]
  joining = Field { ..blank, join: Join {} }
  expect fit([person, joining, region], room(2, 40)).lines == ["Ada Lovelace, Maine"]
}

fn optional(field: Field, cost: Cost) -> Field { Field { ..field, importance: :optional(cost) } }

test "the cheapest optional field is the one that's dropped" {
  expect fit([optional(person, 9), optional(city, 5), postcode], room(2, 20)) == Layout {
    lines: ["Ada Lovelace", "SW1Y 4JH"],
    sacrifices: [Sacrifice { field: "city", change: :dropped, cost: 5 }],
    cost: 5,
  }
}

test "two cheap fields are dropped to save a dear one, but not if they add up to more" {
  lines_kept = fit([optional(street, 8), optional(person, 3), optional(city, 3)], room(2, 15)).lines
  expect lines_kept == ["12 North Harbor", "Street"]
  expect fit([optional(street, 6), optional(person, 3), optional(city, 3)], room(2, 15)).lines
    == ["Ada Lovelace", "Portland"]
}

test "a field that's free to drop is kept if it fits" {
  expect fit([optional(person, 0), city], room(2, 20)).lines == ["Ada Lovelace", "Portland"]
}

test "a dropped field takes its separator with it" {
  fields = [city, optional(region, 1), Field { ..postcode, join: Join {} }]
  expect fit(fields, room(1, 17)).lines == ["Portland SW1Y 4JH"]
}

test "dropping a field doesn't let its neighbors share a line that it couldn't" {
  expect fit([person, optional(city, 1), region], room(1, 99)) fails DoesNotFit { .. }
}

test "the largest costs add up" {
  most = u32.max_value()
  expect fit([optional(person, most), optional(city, most)], room(0, 0)).cost == 8_589_934_590
}
