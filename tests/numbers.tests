// Numbers that meet when the field between them is missing.

import fieldfit { Abbreviation, Count, DoesNotFit, Field, Join, Layout, Room, fit }

fn glued(name: Str, text: Str) -> Field { Field { name, text, join: Join { separator: "" } } }

const block = Field { name: "block", text: "丸の内1-9-2" }
const building = Field { ..glued("building", "グラントウキョウ"), importance: :optional(5) }
const no_building = Field { ..building, text: "" }
const floor = glued("floor", "15F")

// The lines with " / " between them, and then each sacrifice.
fn fitted(fields: [Field], lines: Count = 1, width: Count = 30) -> Text {
  layout = fit(fields, Room { lines, width })
  ([layout.lines.join(" / ")] + layout.sacrifices.map(made => "{made}")).join("; ")
}

test "a space keeps two numbers apart when the field between them is dropped" {
  fields = [block, building, floor]
  expect fitted(fields, 1, 19) == "丸の内1-9-2グラントウキョウ15F"
  expect fitted(fields, 1, each(16, 12)) == "丸の内1-9-2 15F; building: dropped (cost 5)"
  expect fit(fields, Room { lines: 1, width: 11 }) fails DoesNotFit { fields: ["floor"] }
}

test "the space is free after blank fields, and is left out at a line break" {
  fields = [block] + List.filled(each(1, 2), no_building) + [floor]
  expect fit(fields, Room { lines: 1, width: 30 })
    == Layout { lines: ["丸の内1-9-2 15F"], sacrifices: [], cost: 0 }
  expect fitted(fields, 2, 11) == "丸の内1-9-2 / 15F"
}

test "it takes a numeral on each side, an empty separator and a missing field" {
  expect fitted([glued("block", "山田一〇五"), no_building, glued("floor", "三階")])
    == "山田一〇五 三階"
  expect fitted([block, no_building, glued("floor", "B1")]) == "丸の内1-9-2B1"
  expect fitted([glued("block", "丸の内"), no_building, floor]) == "丸の内15F"
  expect fitted([block, no_building, Field { ..floor, join: Join { separator: "-" } }])
    == "丸の内1-9-2-15F"
  expect fitted([protected("100"), protected("0005")]) == "1000005"
}

fn protected(text: Str) -> Field { Field { ..glued("code", text), importance: :protected } }

fn shortened(long: Str, short: Str) -> Field {
  Field { ..glued("x", long), abbreviations: [Abbreviation { long, short }] }
}

test "it goes by what's printed" {
  expect fitted([protected("100"), no_building, protected("0005")]) == "100 0005"
  expect fitted([protected("100 "), no_building, protected("0005")]) == "100 0005"
  expect fitted([glued("x", "2 "), no_building, glued("x", " 15")]) == "2 15"
  expect fitted([shortened("Second", "2"), no_building, floor], 1, 5)
    == "2 15F; x: Second became 2 (cost 1)"
  expect fitted([protected("2"), no_building, shortened("Third", "3")], 1, 3)
    == "2 3; x: Third became 3 (cost 1)"
  expect fitted([shortened("2", "B"), no_building, floor], 1, 4) == "B15F; x: 2 became B (cost 1)"
}

test "a numeral includes its accents, even those from another field" {
  expect fitted([glued("x", "2\u{fe0f}\u{20e3}"), no_building, floor]) == "2\u{fe0f}\u{20e3} 15F"
  expect fitted([glued("x", "2"), glued("x", "\u{301}"), no_building, floor]) == "2\u{301} 15F"
  expect fitted([glued("x", "e"), glued("x", "\u{301}"), no_building, floor]) == "e\u{301}15F"
}
