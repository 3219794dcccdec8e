// Where a long form matches, and what takes its place.

import fieldfit { Abbreviation, DoesNotFit, Field, Layout, Sacrifice, fit }
import ./helpers { city, north, person, postcode, refused, room, st, street }

test "only the cheapest abbreviations that are needed are used" {
  fields = [Field { ..street, abbreviations: [north, st] }]
  expect fit(fields, room(1, 22)).cost == 0
  expect fit(fields, room(1, 19)) == Layout {
    lines: ["12 North Harbor St."],
    sacrifices: [Sacrifice { field: "street", change: :abbreviated(st), cost: 2 }],
    cost: 2,
  }

  expect fit(fields, room(1, 18)).lines == ["12 N Harbor Street"]
  expect fit(fields, room(1, 15)).lines == ["12 N Harbor St."]
  expect fit(fields, room(2, 15)).lines == ["12 North Harbor", "Street"]
  expect fit(fields, room(1, 14)) fails DoesNotFit { .. }
}

test "an abbreviation doesn't apply to a protected field, or to any other field" {
  expect fit(
    [Field { ..postcode, text: "North 1", abbreviations: [north] }],
    room(9, 6),
  ) fails DoesNotFit { .. }
  fields = [
    Field { ..person, text: "North" },
    Field { ..city, text: "North", abbreviations: [north] },
  ]
  expect fit(fields, room(9, 4)) fails DoesNotFit { .. }
}

// Fits the text on a line that's one character too short for it.
fn squeezed(text: Str, abbreviations: [Abbreviation]) -> Text? {
  layout = fit(
    [Field { name: "x", text, abbreviations }],
    room(1, text.char_count() - 1),
  ) catch DoesNotFit(_) {
    return none
  }

  layout.lines[0]
}

test "a long form has to be whole words in the same case" {
  expect squeezed(each("Northam", "TrueNorth", "North-West", "North's", "NORTH"), [north]) is none
}

test "a long form's accents have to be encoded as the field's are" {
  avenue = Abbreviation { long: "All\u{e9}e", short: "All" }
  expect fit([Field { ..street, text: "All\u{e9}e", abbreviations: [avenue] }], room(1, 3)).cost
    == 1
  expect refused([Field { ..street, text: "Alle\u{301}e", abbreviations: [avenue] }], room(1, 3))
    is some(["street"])
}

test "punctuation around a long form is kept" {
  expect squeezed("Pier (North), 4", [north]) == "Pier (N), 4"
  expect squeezed("«North»", [north]) == "«N»"
  expect squeezed("Main Street.", [st]) == "Main St."
}

test "a period is only taken off after a short form that ends with one, and only once" {
  expect squeezed("North.", [north]) == "N."
  expect squeezed("Street...", [st]) == "St..."
  expect squeezed("(Street).", [st]) == "(St.)."
  expect squeezed("Street.", [Abbreviation { long: "Street", short: " St.\t" }]) == "St."
  expect squeezed("Street.", [Abbreviation { long: "Street", short: "S.t" }]) == "S.t."
}

test "a long form can't touch a slash or a hyphen" {
  expect squeezed(each("North/", "/North", "North-", "-North", "(North)/"), [north]) is none
}

test "a long form may touch quotes, brackets and sentence punctuation, and no other character" {
  var before = "", after = ""
  for code in u32('!')..0x3100 {
    char = Char.of(code) else continue
    if char.is_space() or char is '\u{7f}'..='\u{9f}' { continue }
    if char is '\u{202a}'..='\u{202e}' | '\u{2066}'..='\u{2069}' { continue }
    fields =
      ["{char}North", "North{char}"].map(text => Field { name: "x", text, abbreviations: [north] })
    if refused(fields[..1], room(1, 2)) is none { before.push_char(char) }
    if refused(fields[1..], room(1, 2)) is none { after.push_char(char) }
  }

  expect before == "!\"'(),.:;?[]¡«»¿‘’“”„" and after == before
}

test "a phrase matches across any white space, but not across punctuation" {
  phrase = Abbreviation { long: " North\tRoad ", short: " N \n Rd " }
  fields = [Field { name: "x", text: "(North \r\n Road)", abbreviations: [phrase] }]
  expect fit(fields, room(1, 6)).lines == ["(N Rd)"]
  expect squeezed(each("North, Road", "North (Road)", "North\u{a0}Road"), [phrase]) is none
}

test "an abbreviation is tidied as a field is, and listed as it was written" {
  phrase = Abbreviation {
    long: "\u{a0}North\u{3000}\u{200b} Road\u{85}",
    short: "\u{200b} N\u{2028}Rd.\u{a0} \u{feff}",
  }

  expect fit([Field { ..street, text: "(North Road.)", abbreviations: [phrase] }], room(1, 7))
    == Layout {
      lines: ["(N Rd.)"],
      sacrifices: [Sacrifice { field: "street", change: :abbreviated(phrase), cost: 1 }],
      cost: 1,
    }
}

test "a printed sacrifice keeps the control characters of a long form" {
  phrase = Abbreviation { long: "North\nRoad", short: "NR" }
  layout = fit([Field { ..street, text: "North Road", abbreviations: [phrase] }], room(1, 2))
  expect layout.lines == ["NR"]
  expect layout.sacrifices.map(made => "{made}") == ["street: North\nRoad became NR (cost 1)"]
}

test "a short form isn't shortened again" {
  chain = [Abbreviation { long: "Street", short: "Str" }, Abbreviation { long: "Str", short: "S" }]
  expect fit(
    [Field { ..street, text: "Street", abbreviations: chain }],
    room(1, 2),
  ) fails DoesNotFit { .. }
}

test "phrases that overlap are alternatives" {
  abbreviations: List<Abbreviation> = [
    Abbreviation { long: "United States", short: "US" },
    Abbreviation { long: "United  States of America", short: "USA", cost: 2 },
  ]
  fields = [Field { name: "country", text: "United States of America", abbreviations }]
  expect fit(fields, room(1, 13)).lines == ["US of America"]
  expect fit(fields, room(1, 12)).lines == ["USA"]
}

test "a short form of several words can wrap, and is paid for once" {
  text = "Massachusetts Institute of Technology"
  short = Abbreviation { long: text, short: "Mass. Inst. of Tech.", cost: 5 }
  layout = fit([Field { name: "school", text, abbreviations: [short] }], room(2, 11))
  expect layout.lines == ["Mass. Inst.", "of Tech."] and layout.cost == 6
}
