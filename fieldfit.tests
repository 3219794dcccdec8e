// Wrapping, joining and dropping fields. Each other subject has a file in tests/.

import ./tests/helpers {
  city, fitted_street, is_invisible, north, optional, person, postcode, refused, region, room, st,
  street,
}

test "with room to spare, each field has a line and nothing is lost" {
  expect fit([person, street, postcode], room(9, 40)) == Layout {
    lines: ["Ada Lovelace", "12 North Harbor Street", "SW1Y 4JH"],
    sacrifices: [],
    cost: 0,
  }
}

test "a long field wraps at a space, and each break is paid for" {
  layout = fit([Field { ..street, wrap_cost: 4 }], room(3, 8))
  expect layout.lines == ["12 North", "Harbor", "Street"]
  wrap = Sacrifice { field: "street", change: :wrapped, cost: 4 }
  expect layout.sacrifices == [wrap, wrap] and layout.cost == 8
}

expect "{Sacrifice { field: "street", change: :wrapped, cost: 4 }}" == "street: wrapped (cost 4)"

test "a wrapped field fills its earlier lines first" {
  expect fit([street], room(2, 21)).lines == ["12 North Harbor", "Street"]
  expect fit([street, postcode], room(3, 21)).lines == ["12 North Harbor", "Street", "SW1Y 4JH"]
}

test "by default a word is never cut, and a field with no wrap cost is never wrapped" {
  expect fit([street], room(9, 5)) fails DoesNotFit { .. }
  expect fit([Field { ..street, wrap_cost: none }], room(9, 21)) fails DoesNotFit { .. }
}

test "a protected field is never split" {
  expect fit([postcode], room(1, 8)).lines == ["SW1Y 4JH"]
  expect fit([postcode], room(9, 7)) fails DoesNotFit { .. }
}

test "a letter with a combining accent is one character" {
  expect fit([Field { ..person, text: "Zoe\u{308} Müller" }], room(1, 10)).cost == 0
}

test "half-width katakana's voicing marks aren't counted" {
  building = Field { name: "building", text: "ｶﾞｲｴﾝﾏｴﾋﾞﾙﾃﾞｨﾝｸﾞ" }
  expect fit([building], room(1, 12)).lines == [building.text]
  expect refused([building], room(1, 11)) is some(["building"])
}

test "a room can be as large as an Int" {
  expect fit([person, street], room(Int.max_value(), Int.max_value())).cost == 0
}

test "a free join is made when it fits, and its separator is left out when it doesn't" {
  expect fit([city, region], room(2, 15))
    == Layout { lines: ["Portland, Maine"], sacrifices: [], cost: 0 }
  expect fit([city, region], room(2, 14)).lines == ["Portland", "Maine"]
  expect fit([region], room(1, 15)).lines == ["Maine"]
}

test "a separator is printed even after the same punctuation" {
  fields = [
    Field { ..street, text: "12 Harbor Street," },
    Field { ..city, text: "London", join: Join { separator: ", " } },
  ]
  expect fit(fields, room(1, 30)).lines == ["12 Harbor Street,, London"]
}

test "a join that costs something is only made when it's needed" {
  fields = [city, Field { ..region, join: Join { cost: 3 } }]
  expect fit(fields, room(2, 40)).lines == ["Portland", "Maine"]
  expect fit(fields, room(1, 40)) == Layout {
    lines: ["Portland Maine"],
    sacrifices: [Sacrifice { field: "region", change: :joined, cost: 3 }],
    cost: 3,
  }
}

test "a free wrap isn't made without need, even to save a line" {
  fields = [city, Field { ..person, join: Join {}, wrap_cost: 0 }, region]
  expect fit(fields, room(3, 15)).lines == ["Portland", "Ada Lovelace", "Maine"]
  expect fit(fields, room(2, 15)).lines == ["Portland Ada", "Lovelace, Maine"]
}

test "fields don't share a line without a join" {
  expect fit([person, city], room(1, 99)) fails DoesNotFit { .. }
}

test "a field only joins across a blank one that could have joined too" {
  blank = Field { ..city, text: "" }
  expect fit([person, blank, region], room(2, 40)).lines == ["Ada Lovelace", "Maine"]
  joining = Field { ..blank, join: Join {} }
  expect fit([person, joining, region], room(2, 40)).lines == ["Ada Lovelace, Maine"]
}

test "the cheapest optional field is the one that's dropped" {
  expect fit([optional(person, 9), optional(city, 5), postcode], room(2, 20)) == Layout {
    lines: ["Ada Lovelace", "SW1Y 4JH"],
    sacrifices: [Sacrifice { field: "city", change: :dropped, cost: 5 }],
    cost: 5,
  }
}

test "two cheap fields are dropped to save a dear one, but not if they add up to more" {
  lines_kept = fit([optional(street, 8), optional(person, 3), optional(city, 3)], room(2, 15)).lines
  expect lines_kept == ["12 North Harbor", "Street"]
  expect fit([optional(street, 6), optional(person, 3), optional(city, 3)], room(2, 15)).lines
    == ["Ada Lovelace", "Portland"]
}

test "a field that's free to drop is kept if it fits" {
  expect fit([optional(person, 0), city], room(2, 20)).lines == ["Ada Lovelace", "Portland"]
}

test "a field that's free to drop is dropped if keeping it would cost a wrap" {
  company = Field { name: "company", text: "Globe Trading Company", importance: :optional(0) }
  expect fit([company], room(9, 15)) == Layout {
    lines: [],
    sacrifices: [Sacrifice { field: "company", change: :dropped, cost: 0 }],
    cost: 0,
  }

  expect fit([Field { ..company, wrap_cost: 0 }], room(9, 15)).lines == ["Globe Trading", "Company"]
}

test "of two drops that cost the same, it keeps the field with more text" {
  company = optional(Field { name: "company", text: "Analytical Engines" }, 5)
  floor = optional(Field { name: "floor", text: "Floor 2" }, 5)
  london = Field { ..city, text: "London" }
  expect fit(each([company, floor, london], [floor, company, london]), room(2, 20)) == Layout {
    lines: ["Analytical Engines", "London"],
    sacrifices: [Sacrifice { field: "floor", change: :dropped, cost: 5 }],
    cost: 5,
  }
}

test "line breaks aren't compared between two drops that happen to leave the same words" {
  texts = ["a", "a bb", "a", "bb a"]
  fields = List.filled_by(4, at => Field {
    name: "{at}",
    text: texts[at],
    importance: if at % 2 == 0 { :required } else { :optional(0) },
  })

  // Dropping the last field would give "a", "a bb" and "a".
  expect fit(fields, room(3, 5)).lines == ["a", "a", "bb a"]
}

// Only one of the two fits after the city, and each costs the same to drop.
fn kept_line(first: Field, second: Field) -> Text {
  pair = [first, second].map(field => optional(field, 1))
  fit([city] + each(pair, pair.reversed()), room(1, 17)).lines[0]
}

test "spaces and separators don't count as text, and a letter with its accents counts once" {
  four = Field { name: "four", text: "wxyz", join: Join {} }
  three = each(
    Field { ..four, text: "a b c" },
    Field { ..four, text: "abc", join: Join { separator: " and " } },
    Field { ..four, text: "e\u{301}e\u{301} \u{e9}" },
  )
  expect kept_line(three, four) == "Portland wxyz"
}

test "a no-break space that's kept counts as text" {
  five = Field { name: "five", text: "a\u{a0}b\u{a0}c", join: Join {} }
  expect kept_line(Field { ..five, text: "wxyz" }, five) == "Portland {five.text}"
}

test "an accent that starts a word counts as text, though it merges with the space before it" {
  four = Field { name: "four", text: "\u{301}w \u{301}x", join: Join {} }
  expect kept_line(Field { ..four, text: "a b c" }, four) == "Portland \u{301}w \u{301}x"
}

test "a dropped field takes its separator with it" {
  fields = [city, optional(region, 1), Field { ..postcode, join: Join {} }]
  expect fit(fields, room(1, 17)).lines == ["Portland SW1Y 4JH"]
}

test "dropping a field doesn't let its neighbors share a line that it couldn't" {
  expect fit([person, optional(city, 1), region], room(1, 99)) fails DoesNotFit { .. }
}

test "the largest costs add up" {
  most = u32.max_value()
  expect fit([optional(person, most), optional(city, most)], room(0, 0)).cost == 8_589_934_590
}

test "only the cheapest abbreviations that are needed are used" {
  fields = [Field { ..street, abbreviations: [north, st] }]
  expect fit(fields, room(1, 22)).cost == 0
  expect fit(fields, room(1, 19)) == Layout {
    lines: ["12 North Harbor St."],
    sacrifices: [Sacrifice { field: "street", change: :abbreviated(st), cost: 2 }],
    cost: 2,
  }

  expect fit(fields, room(1, 18)).lines == ["12 N Harbor Street"]
  expect fit(fields, room(1, 15)).lines == ["12 N Harbor St."]
  expect fit(fields, room(2, 15)).lines == ["12 North Harbor", "Street"]
  expect fit(fields, room(1, 14)) fails DoesNotFit { .. }
}

test "a free abbreviation isn't used without need, even to save a line" {
  fields = [
    city,
    Field { ..region, abbreviations: [Abbreviation { long: "Maine", short: "ME", cost: 0 }] },
  ]
  expect fit(fields, room(2, 12)).lines == ["Portland", "Maine"]
  expect fit(fields, room(1, 12)).lines == ["Portland, ME"]
}

const king_road = "12 Martin Luther King Road"
const mlk = Abbreviation { long: "Martin Luther King", short: "MLK" }
const rd = Abbreviation { long: "Road", short: "Rd" }

test "of two abbreviations that cost the same, it takes the one that keeps more text" {
  expect fitted_street(king_road, [mlk, rd], room(1, 24)) == (["12 Martin Luther King Rd"], 1)
  expect fitted_street(king_road, [mlk, rd], room(1, 23)) == (["12 MLK Road"], 1)
}

test "of two short forms that cost the same, it takes the longer if that fits" {
  forms = ["Blvd", "Bl"].map(short => Abbreviation { long: "Boulevard", short })
  expect fitted_street("12 Harbor Boulevard", forms, room(1, 16)) == (["12 Harbor Blvd"], 1)
  expect fitted_street("12 Harbor Boulevard", forms, room(1, 13)) == (["12 Harbor Bl"], 1)
}

test "keeping text never justifies a higher cost, or another abbreviation" {
  dear = Abbreviation { ..rd, cost: 2 }
  expect fitted_street(king_road, [mlk, dear], room(1, 24)) == (["12 MLK Road"], 1)
  forms = [Abbreviation { ..mlk, cost: 2 }, rd, Abbreviation { long: "King", short: "K" }]
  expect fitted_street(king_road, forms, room(1, 21)) == (["12 MLK Road"], 2)
}

test "keeping text justifies a free wrap" {
  forms = ["Blvd", "B"].map(short => Abbreviation { long: "Boulevard", short })
  fields = [Field { ..street, text: "Bay Boulevard", wrap_cost: 0, abbreviations: forms }]
  expect fit(fields, room(2, 5)).lines == ["Bay", "Blvd"]
}

test "an abbreviation doesn't apply to a protected field, or to any other field" {
  expect fit(
    [Field { ..postcode, text: "North 1", abbreviations: [north] }],
    room(9, 6),
  ) fails DoesNotFit { .. }
  fields = [
    Field { ..person, text: "North" },
    Field { ..city, text: "North", abbreviations: [north] },
  ]
  expect fit(fields, room(9, 4)) fails DoesNotFit { .. }
}

// Fits the text on a line that's one character too short for it.
fn squeezed(text: Str, abbreviations: [Abbreviation]) -> Text? {
  layout = fit(
    [Field { name: "x", text, abbreviations }],
    room(1, text.char_count() - 1),
  ) catch DoesNotFit(_) {
    return none
  }

  layout.lines[0]
}

test "a long form has to be whole words in the same case" {
  expect squeezed(each("Northam", "TrueNorth", "North-West", "North's", "NORTH"), [north]) is none
}

test "a long form's accents have to be encoded as the field's are" {
  avenue = Abbreviation { long: "All\u{e9}e", short: "All" }
  expect fit([Field { ..street, text: "All\u{e9}e", abbreviations: [avenue] }], room(1, 3)).cost
    == 1
  expect refused([Field { ..street, text: "Alle\u{301}e", abbreviations: [avenue] }], room(1, 3))
    is some(["street"])
}

test "punctuation around a long form is kept" {
  expect squeezed("Pier (North), 4", [north]) == "Pier (N), 4"
  expect squeezed("«North»", [north]) == "«N»"
  expect squeezed("Main Street.", [st]) == "Main St."
}

test "a period is only taken off after a short form that ends with one, and only once" {
  expect squeezed("North.", [north]) == "N."
  expect squeezed("Street...", [st]) == "St..."
  expect squeezed("(Street).", [st]) == "(St.)."
  expect squeezed("Street.", [Abbreviation { long: "Street", short: " St.\t" }]) == "St."
  expect squeezed("Street.", [Abbreviation { long: "Street", short: "S.t" }]) == "S.t."
}

test "a long form can't touch a slash or a hyphen" {
  expect squeezed(each("North/", "/North", "North-", "-North", "(North)/"), [north]) is none
}

test "a long form may touch quotes, brackets and sentence punctuation, and no other character" {
  var before = "", after = ""
  for code in u32('!')..0x3100 {
    char = Char.of(code) else continue
    if char.is_space() or char is '\u{7f}'..='\u{9f}' { continue }
    if char is '\u{202a}'..='\u{202e}' | '\u{2066}'..='\u{2069}' { continue }
    fields =
      ["{char}North", "North{char}"].map(text => Field { name: "x", text, abbreviations: [north] })
    if refused(fields[..1], room(1, 2)) is none { before.push_char(char) }
    if refused(fields[1..], room(1, 2)) is none { after.push_char(char) }
  }

  expect before == "!\"'(),.:;?[]¡«»¿‘’“”„" and after == before
}

test "a phrase matches across any white space, but not across punctuation" {
  phrase = Abbreviation { long: " North\tRoad ", short: " N \n Rd " }
  fields = [Field { name: "x", text: "(North \r\n Road)", abbreviations: [phrase] }]
  expect fit(fields, room(1, 6)).lines == ["(N Rd)"]
  expect squeezed(each("North, Road", "North (Road)", "North\u{a0}Road"), [phrase]) is none
}

test "an abbreviation is tidied as a field is, and listed as it was written" {
  phrase = Abbreviation {
    long: "\u{a0}North\u{3000}\u{200b} Road\u{85}",
    short: "\u{200b} N\u{2028}Rd.\u{a0} \u{feff}",
  }

  expect fit([Field { ..street, text: "(North Road.)", abbreviations: [phrase] }], room(1, 7))
    == Layout {
      lines: ["(N Rd.)"],
      sacrifices: [Sacrifice { field: "street", change: :abbreviated(phrase), cost: 1 }],
      cost: 1,
    }
}

test "a printed sacrifice keeps the control characters of a long form" {
  phrase = Abbreviation { long: "North\nRoad", short: "NR" }
  layout = fit([Field { ..street, text: "North Road", abbreviations: [phrase] }], room(1, 2))
  expect layout.lines == ["NR"]
  expect layout.sacrifices.map(made => "{made}") == ["street: North\nRoad became NR (cost 1)"]
}

test "a short form isn't shortened again" {
  chain = [Abbreviation { long: "Street", short: "Str" }, Abbreviation { long: "Str", short: "S" }]
  expect fit(
    [Field { ..street, text: "Street", abbreviations: chain }],
    room(1, 2),
  ) fails DoesNotFit { .. }
}

test "phrases that overlap are alternatives" {
  abbreviations: List<Abbreviation> = [
    Abbreviation { long: "United States", short: "US" },
    Abbreviation { long: "United  States of America", short: "USA", cost: 2 },
  ]
  fields = [Field { name: "country", text: "United States of America", abbreviations }]
  expect fit(fields, room(1, 13)).lines == ["US of America"]
  expect fit(fields, room(1, 12)).lines == ["USA"]
}

test "a short form of several words can wrap, and is paid for once" {
  text = "Massachusetts Institute of Technology"
  short = Abbreviation { long: text, short: "Mass. Inst. of Tech.", cost: 5 }
  layout = fit([Field { name: "school", text, abbreviations: [short] }], room(2, 11))
  expect layout.lines == ["Mass. Inst.", "of Tech."] and layout.cost == 6
}

test "a refusal names each field that's too wide, and no optional one" {
  expect refused([person, optional(city, 1), street, postcode], room(9, 7))
    is some(["person", "postcode"])
}

test "when lines run out, protected fields get them first, and then earlier ones" {
  fields = [person, street, city, postcode]
  expect refused(fields, room(3, 30)) is some(["city"])
  expect refused(fields, room(2, 30)) is some(["street", "city"])
  expect refused(fields, room(0, 30)) is some(["person", "street", "city", "postcode"])
}

test "a field isn't named just because one before it is" {
  expect refused([person, street, city], room(2, 15)) is some(["street"])
}

expect "{DoesNotFit { fields: ["street", "city"] }}" == "there's no room for street, city"

test "a thousand words are laid out, or refused" {
  fields =
    List.filled(250, Field { ..street, join: Join {}, wrap_cost: none, abbreviations: [north, st] })

  // A line of 79 holds five of these, and only with both abbreviations.
  expect fit(fields, room(50, 79)).cost == 250 * 5
  expect refused(fields, room(10, 79))?.size == 200
}

// These can merge with what's beside them into one character.
const merging: List<Text> = [
  "e",
  "\u{301}",
  "\u{600}",
  "🇫",
  "🇫🇷",
  "👩\u{200d}",
  "🚀",
  "\u{1100}",
  "\u{1161}",
]

test "characters that merge across a join or a space don't overrun a line" {
  for left in merging {
    for right in merging {
      fields = [
        Field { ..person, text: left },
        Field { ..city, text: "{right} {left}", join: Join { separator: "" } },
      ]
      for width in 1..=4 {
        expect fit(fields, room(3, width)).lines.all(line => unicode.grapheme_count(line) <= width)
      }
    }
  }
}

// One character of each kind that Unicode's rules for grapheme clusters tell apart.
const kinds = "a\r\n\u{200b}\u{301}\u{200c}\u{200d}\u{600}\u{903}\u{915}\u{94d}\u{1100}\u{1161}\u{11a8}\u{ac00}\u{ac01}🇫🚀"

// Tries each text that begins with `start` and has up to `more` other characters, at each cut.
fn is_never_wider(start: Str, more: Size) -> Bool {
  max_depth 9

  width = unicode.grapheme_count(start)
  for cut in 1..start.size {
    if not start.is_boundary(cut) { continue }
    if width > unicode.grapheme_count(start[..cut]) + unicode.grapheme_count(start[cut..]) {
      return false
    }
  }

  more == 0 or kinds.chars.all(char => is_never_wider("{start}{char}", more - 1))
}

// The proof that no line is too wide rests on these two.
test "joined text is never wider than its parts" { expect is_never_wider("", 4) }

test "nor is longer text, such as a run of flags or a family" (left: List<u8>, right: List<u8>) {
  chars = kinds.char_list()
  parts = [left, right].map(picks => picks.map(pick => "{chars[Int(pick) % chars.size]}").join(""))
  expect is_never_wider(parts.join(each("", "🇫🇫🇫🇫🇫", "🚀\u{301}\u{200d}🚀\u{200d}")), 0)
}

test "characters that would merge across a join are counted apart" {
  fields = [
    Field { ..person, text: "e" },
    Field { ..city, text: "\u{301}", join: Join { separator: "" } },
  ]
  expect fit(fields, room(1, 2)).lines == ["e\u{301}"]
  expect refused(fields, room(1, 1)) is some(["city"])
}

test "any fields are refused, or keep all their text unless a loss is listed" (
  fields: List<Field>,
  space: Room,
) {
  layout = fit(fields, space) catch _ { return }
  if layout.sacrifices.any(made => made.change is :dropped | :abbreviated(_)) { return }

  // Every word that isn't blank is there, in order, and in one piece unless its split is listed.
  printed = layout.lines.join("\n")
  var rest = printed[..]
  for field in fields {
    may_split = field.split_cost is not none
      and field.wrap_cost is not none
      and field.importance is not :protected
    seen = if may_split { field.text.replace("\u{ad}", "") } else { field.text }
    is_raised = field.in_capitals and field.importance is not :protected
    text = if is_raised { unicode.upper(seen) } else { seen }
    for word in unicode.words(text) {
      if word.chars.all(char => char.is_space() or is_invisible(char)) { continue }
      is_split =
        layout.sacrifices.any(made => made.change is :split(whole) and whole.contains(word))
      pieces: List<Str> = if is_split { unicode.graphemes(word).list() } else { [word] }
      for piece in pieces {
        rest = rest.cut_text(piece).1 else panic("{word} is missing")
      }
    }
  }
}
