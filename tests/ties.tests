// Which layout is taken when several cost the same.

import fieldfit { Abbreviation, Field, Join, Layout, Sacrifice, fit }
import ./helpers { city, fitted_street, optional, person, postcode, region, room, street }

test "a wrapped field fills its earlier lines first" {
  expect fit([street], room(2, 21)).lines == ["12 North Harbor", "Street"]
  expect fit([street, postcode], room(3, 21)).lines == ["12 North Harbor", "Street", "SW1Y 4JH"]
}

test "a free wrap isn't made without need, even to save a line" {
  fields = [city, Field { ..person, join: Join {}, wrap_cost: 0 }, region]
  expect fit(fields, room(3, 15)).lines == ["Portland", "Ada Lovelace", "Maine"]
  expect fit(fields, room(2, 15)).lines == ["Portland Ada", "Lovelace, Maine"]
}

test "a field that's free to drop is kept if it fits" {
  expect fit([optional(person, 0), city], room(2, 20)).lines == ["Ada Lovelace", "Portland"]
}

test "a field that's free to drop is dropped if keeping it would cost a wrap" {
  company = Field { name: "company", text: "Globe Trading Company", importance: :optional(0) }
  expect fit([company], room(9, 15)) == Layout {
    lines: [],
    sacrifices: [Sacrifice { field: "company", change: :dropped, cost: 0 }],
    cost: 0,
  }

  expect fit([Field { ..company, wrap_cost: 0 }], room(9, 15)).lines == ["Globe Trading", "Company"]
}

test "of two fields that cost the same to drop, the one with more text is kept" {
  company = optional(Field { name: "company", text: "Analytical Engines" }, 5)
  floor = optional(Field { name: "floor", text: "Floor 2" }, 5)
  london = Field { ..city, text: "London" }
  expect fit(each([company, floor, london], [floor, company, london]), room(2, 20)) == Layout {
    lines: ["Analytical Engines", "London"],
    sacrifices: [Sacrifice { field: "floor", change: :dropped, cost: 5 }],
    cost: 5,
  }
}

test "line breaks aren't compared between two drops that happen to leave the same words" {
  texts = ["a", "a bb", "a", "bb a"]
  fields = List.filled_by(4, at => Field {
    name: "{at}",
    text: texts[at],
    importance: if at % 2 == 0 { :required } else { :optional(0) },
  })

  // Dropping the last field would give "a", "a bb" and "a".
  expect fit(fields, room(3, 5)).lines == ["a", "a", "bb a"]
}

// Only one of the two fits after the city, and each costs the same to drop.
fn kept_line(first: Field, second: Field) -> Text {
  pair = [first, second].map(field => optional(field, 1))
  fit([city] + each(pair, pair.reversed()), room(1, 17)).lines[0]
}

test "spaces and separators don't count as text, and a letter with its accents counts once" {
  four = Field { name: "four", text: "wxyz", join: Join {} }
  three = each(
    Field { ..four, text: "a b c" },
    Field { ..four, text: "abc", join: Join { separator: " and " } },
    Field { ..four, text: "e\u{301}e\u{301} \u{e9}" },
  )
  expect kept_line(three, four) == "Portland wxyz"
}

test "a no-break space that's kept counts as text" {
  five = Field { name: "five", text: "a\u{a0}b\u{a0}c", join: Join {} }
  expect kept_line(Field { ..five, text: "wxyz" }, five) == "Portland {five.text}"
}

test "an accent that starts a word counts as text, though it merges with the space before it" {
  four = Field { name: "four", text: "\u{301}w \u{301}x", join: Join {} }
  expect kept_line(Field { ..four, text: "a b c" }, four) == "Portland \u{301}w \u{301}x"
}

test "a free abbreviation isn't used without need, even to save a line" {
  fields = [
    city,
    Field { ..region, abbreviations: [Abbreviation { long: "Maine", short: "ME", cost: 0 }] },
  ]
  expect fit(fields, room(2, 12)).lines == ["Portland", "Maine"]
  expect fit(fields, room(1, 12)).lines == ["Portland, ME"]
}

const king_road = "12 Martin Luther King Road"
const mlk = Abbreviation { long: "Martin Luther King", short: "MLK" }
const rd = Abbreviation { long: "Road", short: "Rd" }

test "of two abbreviations that cost the same, the one that keeps more text is used" {
  expect fitted_street(king_road, [mlk, rd], room(1, 24)) == (["12 Martin Luther King Rd"], 1)
  expect fitted_street(king_road, [mlk, rd], room(1, 23)) == (["12 MLK Road"], 1)
}

test "of two short forms that cost the same, the longer is used if it fits" {
  forms = ["Blvd", "Bl"].map(short => Abbreviation { long: "Boulevard", short })
  expect fitted_street("12 Harbor Boulevard", forms, room(1, 16)) == (["12 Harbor Blvd"], 1)
  expect fitted_street("12 Harbor Boulevard", forms, room(1, 13)) == (["12 Harbor Bl"], 1)
}

test "keeping text never justifies a higher cost, or another abbreviation" {
  dear = Abbreviation { ..rd, cost: 2 }
  expect fitted_street(king_road, [mlk, dear], room(1, 24)) == (["12 MLK Road"], 1)
  forms = [Abbreviation { ..mlk, cost: 2 }, rd, Abbreviation { long: "King", short: "K" }]
  expect fitted_street(king_road, forms, room(1, 21)) == (["12 MLK Road"], 2)
}

test "keeping text justifies a free wrap" {
  forms = ["Blvd", "B"].map(short => Abbreviation { long: "Boulevard", short })
  fields = [Field { ..street, text: "Bay Boulevard", wrap_cost: 0, abbreviations: forms }]
  expect fit(fields, room(2, 5)).lines == ["Bay", "Blvd"]
}
