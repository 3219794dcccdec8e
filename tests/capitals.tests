// Fields that are printed in capitals.

import fieldfit { Abbreviation, DoesNotFit, Field, Join, Layout, Room, fit }
import unicode
import ./helpers { fitted, sacrifices }

fn capitals(name: Str, text: Str) -> Field { Field { name, text, in_capitals: true } }

test "only the field that asks is printed in capitals, and that's free" {
  fields = [
    Field { name: "name", text: "Ada Lovelace" },
    capitals("city", "London"),
    Field { name: "postcode", text: "SW1Y 4JH", importance: :protected, join: Join {} },
  ]
  expect fit(fields, Room { lines: 2, width: 20 })
    == Layout { lines: ["Ada Lovelace", "LONDON SW1Y 4JH"], sacrifices: [], cost: 0 }
}

const harbor = Field {
  ..capitals("street", "12 North Harbor Street"),
  abbreviations: [Abbreviation { long: "Street", short: "St", cost: 2 }],
}

test "a field in capitals is wrapped and shortened, and its abbreviation is listed as written" {
  expect fitted([harbor], 1, 22) is some(("12 NORTH HARBOR STREET", 0))
  expect fitted([harbor], 2, 15) is some(("12 NORTH HARBOR / STREET", 1))
  expect fitted([harbor], 1, 19) is some(("12 NORTH HARBOR ST", 2))
  expect sacrifices([harbor], 1, 19) == ["street: Street became St (cost 2)"]
}

test "in a field in capitals, a long form has to match the text as it was written" {
  expect fitted([Field { ..harbor, text: "12 north harbor street" }], 1, 19) is none
  shouted = Abbreviation { long: "STREET", short: "ST" }
  expect fitted([Field { ..harbor, abbreviations: [shouted] }], 1, 19) is none
}

test "each word of a short form is in capitals, with the punctuation that it keeps" {
  short = Abbreviation { long: "Große Straße", short: "gr. Straß." }
  fields = [Field { ..capitals("street", "(Große Straße.)"), abbreviations: [short] }]
  expect fitted(fields, 1, 13) is some(("(GR. STRASS.)", 1))
  expect fitted(fields, 1, 12) is none
}

test "capitals are Unicode's full upper case, in every language alike" {
  (text, printed) = each(
    ("Besançon", "BESANÇON"),
    ("Orle\u{301}ans", "ORLE\u{301}ANS"),
    ("Gießen", "GIESSEN"),
    ("Москва", "МОСКВА"),
    ("Izmir", "IZMIR"),
    ("丸の内 2f", "丸の内 2F"),
  )
  expect fitted([capitals("city", text)], 1, 20) == some((Text(printed), 0))
}

test "the capitals are what's measured" {
  expect fitted([capitals("city", "Gießen")], 1, 7) is some(("GIESSEN", 0))
  expect fit([capitals("city", "Gießen")], Room { lines: 1, width: 6 }) fails DoesNotFit {
    fields: ["city"],
  }
}

test "the capitals are what's counted in a tie" {
  pair = [capitals("longer", "ßß"), capitals("shorter", "abc")].map(field => Field {
    ..field,
    importance: :optional(1),
  })

  expect fitted(each(pair, pair.reversed()), 1, 4) is some(("SSSS", 1))
}

test "a separator isn't put in capitals" {
  fields = [
    capitals("town", "Garching"),
    Field { ..capitals("city", "München"), join: Join { separator: " bei " } },
  ]
  expect fitted(fields, 1, 20) is some(("GARCHING bei MÜNCHEN", 0))
  expect fitted(fields, 2, 19) is some(("GARCHING / MÜNCHEN", 0))
}

test "a protected field isn't put in capitals" {
  code = Field { ..capitals("code", "aB3x-9k"), importance: :protected }
  expect fitted([code], 1, 20) is some(("aB3x-9k", 0))
}

test "a field in capitals is dropped like any other, under its name as written" {
  fields = [
    Field { name: "name", text: "Ada" },
    Field { ..capitals("company", "Globe Ltd"), importance: :optional(5) },
    capitals("city", "London"),
  ]
  expect fitted(fields, 2, 10) is some(("Ada / LONDON", 5))
  expect sacrifices(fields, 2, 10) == ["company: dropped (cost 5)"]
}

fn splittable_capitals(name: Str, text: Str) -> Field {
  Field { ..capitals(name, text), split_cost: 2 }
}

test "a split gives its word in capitals" {
  fields = [splittable_capitals("name", "Maria Gonzalez-Rodriguez")]
  expect fitted(fields, 2, 17) is some(("MARIA GONZALEZ- / RODRIGUEZ", 2))
  expect sacrifices(fields, 2, 17) == ["name: GONZALEZ-RODRIGUEZ was split (cost 2)"]
  expect fitted([splittable_capitals("street", "Haupt\u{ad}bahnhof 5")], 2, 9)
    is some(("HAUPT- / BAHNHOF 5", 2))
}

test "a soft hyphen keeps its place among letters whose capitals are longer or shorter" {
  expect fitted([splittable_capitals("city", "Diyar\u{ad}bakır ılı\u{ad}ca ŉß\u{ad}ﬃ")], 6, 6)
    is some(("DIYAR- / BAKIR / ILICA / ʼNSS- / FFI", 6))
  expect fitted([splittable_capitals("city", "ılı\u{ad}ca ılı\u{ad}ca")], 4, 4)
    is some(("ILI- / CA / ILI- / CA", 5))
}

// U+0345 is an accent, and its capital is the letter iota.
test "the places to split a word in capitals are those of the word as it's printed" {
  expect fitted([splittable_capitals("x", "α\u{ad}\u{345}β")], 2, 2) is some(("Α- / ΙΒ", 2))
  expect fitted([splittable_capitals("x", "山\u{345}川")], 2, 2) is none
}

type Fields = List<Field> where it.size <= 8

test "with no abbreviations, asking for capitals is the same as writing in them" (
  given: Fields,
  room: Room,
) {
  fields = given.map(field => Field { ..field, abbreviations: [] })
  written = fields.map(field => {
    is_raised = field.in_capitals and field.importance is not :protected
    text = if is_raised { unicode.upper(field.text) } else { field.text }
    Field { ..field, text, in_capitals: false }
  })

  expect answer(fields, room) == answer(written, room)
}

fn answer(fields: [Field], room: Room) -> (Layout?, Text) {
  layout = fit(fields, room) catch failure { return (none, "{failure}") }
  (layout, "")
}
