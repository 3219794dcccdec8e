// Numbers that meet when the field between them is missing.

import fieldfit { Abbreviation, Count, DoesNotFit, Field, Join, Layout, Room, fit }

fn glued(name: Str, text: Str) -> Field { Field { name, text, join: Join { separator: "" } } }

const block = Field { name: "block", text: "丸の内1-9-2" }
const building = Field { ..glued("building", "グラントウキョウ"), importance: :optional(5) }
const no_building = Field { ..building, text: "" }
const floor = glued("floor", "15F")

// The lines with " / " between them, and then each sacrifice.
fn described(fields: [Field], lines: Count = 1, width: Count = 30) -> Text {
  layout = fit(fields, Room { lines, width })
  ([layout.lines.join(" / ")] + layout.sacrifices.map(made => "{made}")).join("; ")
}

test "a space keeps two numbers apart when the field between them is dropped" {
  fields = [block, building, floor]
  expect described(fields, 1, 19) == "丸の内1-9-2グラントウキョウ15F"
  expect described(fields, 1, each(16, 12)) == "丸の内1-9-2 15F; building: dropped (cost 5)"
  expect fit(fields, Room { lines: 1, width: 11 }) fails DoesNotFit { fields: ["floor"] }
}

test "the space between two numbers is free after blank fields, and is left out at a line break" {
  fields = [block] + List.filled(each(1, 2), no_building) + [floor]
  expect fit(fields, Room { lines: 1, width: 30 })
    == Layout { lines: ["丸の内1-9-2 15F"], sacrifices: [], cost: 0 }
  expect described(fields, 2, 11) == "丸の内1-9-2 / 15F"
}

test "a space is only added between numerals, with an empty separator and a missing field" {
  expect described([glued("block", "山田一〇五"), no_building, glued("floor", "三階")])
    == "山田一〇五 三階"
  expect described([block, no_building, glued("floor", "B1")]) == "丸の内1-9-2B1"
  expect described([glued("block", "丸の内"), no_building, floor]) == "丸の内15F"
  expect described([block, no_building, Field { ..floor, join: Join { separator: "-" } }])
    == "丸の内1-9-2-15F"
  expect described([protected("100"), protected("0005")]) == "1000005"
}

fn protected(text: Str) -> Field { Field { ..glued("code", text), importance: :protected } }

fn with_short_form(long: Str, short: Str) -> Field {
  Field { ..glued("x", long), abbreviations: [Abbreviation { long, short }] }
}

test "whether two numbers would meet goes by what's printed, and not by what was written" {
  expect described([protected("100"), no_building, protected("0005")]) == "100 0005"
  expect described([protected("100 "), no_building, protected("0005")]) == "100 0005"
  expect described([glued("x", "2 "), no_building, glued("x", " 15")]) == "2 15"
  expect described([with_short_form("Second", "2"), no_building, floor], 1, 5)
    == "2 15F; x: Second became 2 (cost 1)"
  expect described([protected("2"), no_building, with_short_form("Third", "3")], 1, 3)
    == "2 3; x: Third became 3 (cost 1)"
  expect described([with_short_form("2", "B"), no_building, floor], 1, 4)
    == "B15F; x: 2 became B (cost 1)"
}

test "a numeral includes its accents, even those from another field" {
  expect described([glued("x", "2\u{fe0f}\u{20e3}"), no_building, floor]) == "2\u{fe0f}\u{20e3} 15F"
  expect described([glued("x", "2"), glued("x", "\u{301}"), no_building, floor]) == "2\u{301} 15F"
  expect described([glued("x", "e"), glued("x", "\u{301}"), no_building, floor]) == "e\u{301}15F"
}

test "an invisible character between two numerals gets no space" {
  three = glued("x", "3")
  fields = each(
    [glued("x", "12\u{200b}"), no_building, three],
    [glued("x", "12"), no_building, Field { ..three, join: Join { separator: "\u{200b}" } }],
  )
  expect described(fields, 1, 9) == "12\u{200b}3"
}

test "a separator that starts with a numeral is printed as given across a missing field" {
  three = Field { name: "x", text: "3", join: Join { separator: "0" } }
  expect described([glued("x", "12"), no_building, three], 1, 9) == "1203"
}

test "a join across a missing field is paid for once, and only if it's needed" {
  fields = [block, no_building, Field { ..floor, join: Join { separator: "", cost: 2 } }]
  expect described(fields, 1, 12) == "丸の内1-9-2 15F; floor: shares a line (cost 2)"
  expect described(fields, 2, 12) == "丸の内1-9-2 / 15F"
}

test "each numeral is kept apart across a missing field, and is never split from another" {
  numeral = each("0123456789〇一二三四五六七八九十百千万".char_list())
  fields = [glued("x", "1{numeral}"), no_building, glued("x", "{numeral}F")]
  expect described(fields, 1, 5) == "1{numeral} {numeral}F"
  number = Field { name: "number", text: "{numeral}{numeral}", split_cost: 1 }
  expect fit([number], Room { lines: 2, width: 1 }) fails DoesNotFit { fields: ["number"] }
}

test "the last piece of a split word is kept apart from a number after a dropped field" {
  fields = [
    Field { ..block, text: "東京都千代田区丸の内1-9-2", split_cost: 1 },
    Field { ..building, split_cost: 1 },
    floor,
  ]
  roomy = fit(fields, Room { lines: 3, width: 10 })
  expect roomy.lines == ["東京都千代田区丸の内", "1-9-2グラントウ", "キョウ15F"] and roomy.cost == 2
  tight = fit(fields, Room { lines: 2, width: 10 })
  expect tight.lines == ["東京都千代田区丸の内", "1-9-2 15F"] and tight.cost == 6
}
