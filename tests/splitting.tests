// Words that are split where their field allows it.

import fieldfit { Abbreviation, Cost, DoesNotFit, Field, Join, Layout, Room, Sacrifice, fit }
import ./helpers { fitted, sacrifices }

fn splittable(text: Str, split_cost: Cost = 1) -> Field {
  Field { name: "street", text, split_cost }
}

const maria = Field { name: "name", text: "Maria Gonzalez-Rodriguez", split_cost: 2 }

test "a word is split after its hyphen, and the split is listed with the whole word" {
  expect fit([maria], Room { lines: 2, width: 17 }) == Layout {
    lines: ["Maria Gonzalez-", "Rodriguez"],
    sacrifices: [Sacrifice { field: "name", change: :split("Gonzalez-Rodriguez"), cost: 2 }],
    cost: 2,
  }

  split = "name: Gonzalez-Rodriguez was split (cost 2)"
  expect sacrifices([maria], 2, 17) == [split]
  expect fitted([maria], 3, 9) is some(("Maria / Gonzalez- / Rodriguez", 3))
  expect sacrifices([maria], 3, 9) == ["name: wrapped (cost 1)", split]
}

test "a wrap is taken in place of a split that costs as much or more" {
  expect fitted([Field { ..maria, split_cost: each(1, 2) }], 2, 18)
    is some(("Maria / Gonzalez-Rodriguez", 1))
  expect fitted([Field { ..maria, wrap_cost: 3 }], 2, 18)
    is some(("Maria Gonzalez- / Rodriguez", 2))
}

test "a word stays whole with no split cost, with no wrap cost or in a protected field" {
  field = each(
    Field { ..maria, split_cost: none },
    Field { ..maria, wrap_cost: none },
    Field { ..maria, importance: :protected },
  )
  expect fit([field], Room { lines: 2, width: 17 }) fails DoesNotFit { fields: ["name"] }
}

test "a word may be split several times" {
  fields = [splittable("Friedrich-Ebert-Straße 123")]
  expect fitted(fields, 2, 20) is some(("Friedrich-Ebert- / Straße 123", 1))
  expect fitted(fields, 3, 10) is some(("Friedrich- / Ebert- / Straße 123", 2))
  expect sacrifices(fields, 3, 10)
    == List.filled(2, "street: Friedrich-Ebert-Straße was split (cost 1)")
}

test "a free split is only made when it's needed, and is still listed" {
  fields = [splittable("Friedrich-Ebert-Straße 123", 0)]
  expect fit(fields, Room { lines: 2, width: 26 })
    == Layout { lines: [fields[0].text], sacrifices: [], cost: 0 }
  expect sacrifices(fields, 2, 25) == ["street: Friedrich-Ebert-Straße was split (cost 0)"]
}

test "a hyphen needs a letter on each side, which may have accents" {
  text = each(
    "12-14",
    "104-B",
    "B-104",
    "Jo\u{2011}An",
    "Jo--An",
    "Jo\u{2013}An",
    "-Joan",
    "Jo-\u{301}An",
  )
  expect fitted([splittable(text)], 2, 4) is none
  expect fitted([splittable("Jose\u{301}-Luis")], 2, 5) is some(("Jose\u{301}- / Luis", 1))
  expect fitted([splittable("Усть\u{2010}Кут")], 2, 5) is some(("Усть\u{2010} / Кут", 1))
}

test "a Hangul filler isn't a letter when a word is split" {
  text = each("abc-\u{3164}", "\u{3164}-abc", "abc\u{ad}\u{ffa0}\u{ffa0}", "\u{115f}\u{ad}abcd")
  expect fit([splittable(text)], Room { lines: 2, width: 4 }) fails DoesNotFit { .. }
}

test "a short form is never split" {
  short = Abbreviation { long: "Sainte-Geneviève", short: "Ste-Gen" }
  fields = [Field { name: "city", text: short.long, split_cost: 1, abbreviations: [short] }]
  expect fitted(fields, 2, 7) is some(("Ste-Gen", 1))
  expect fitted(fields, 2, 6) is none
}

test "splits are weighed with drops, and a split word's ends may share their lines" {
  fields = [
    Field { name: "company", text: "Globe Ltd", importance: :optional(5) },
    Field {
      name: "city",
      text: "Stratford-upon-Avon",
      split_cost: 2,
      join: Join { separator: ", " },
    },
    Field { name: "postcode", text: "CV37 6BB", importance: :protected, join: Join {} },
  ]
  expect fitted(fields, 2, 21) is some(("Globe Ltd, Stratford- / upon-Avon CV37 6BB", 2))
  expect fitted(fields, 2, 20) is some(("Stratford-upon-Avon / CV37 6BB", 5))
  expect fitted(fields, 2, 15) is some(("Stratford-upon- / Avon CV37 6BB", 7))
}

test "in a tie, a split is better than losing text" {
  forms = ["Road", "R"].map(short => Abbreviation { long: "Roadway", short })
  expect fitted([Field { ..splittable("ab-c Roadway", 0), abbreviations: forms }], 2, 6)
    is some(("ab- / c Road", 1))
}

test "Japanese is split between its letters, but not before a small kana or a long vowel" {
  building = Field { name: "building", text: "グラントウキョウサウスタワー", split_cost: 1 }
  expect fitted([building], 3, 6) is some(("グラントウ / キョウサウス / タワー", 2))
  expect fitted([splittable("佐々木")], 2, 2) is some(("佐々 / 木", 1))
  expect fitted([splittable("代佐々")], 2, 2) is some(("代 / 佐々", 1))
}

test "a number may be split from the Japanese letter before it, but is never split itself" {
  expect fitted([splittable("丸の内1-9-2")], 2, 6) is some(("丸の内 / 1-9-2", 1))
  expect fitted([splittable("丸の内1-9-2")], 3, 4) is none
  expect fitted([splittable("町１２")], 2, 2) is some(("町 / １２", 1))
  expect fitted([splittable(each("1丁", "１２", "丁A", "A丁", "서울", "ｶﾅ", "丁・"))], 2, 1) is none
}

test "a number in Han numerals is never split, even at a soft hyphen" {
  expect fitted([splittable("大字山田一〇五番地")], 2, 6) is some(("大字山田 / 一〇五番地", 1))
  expect fitted([splittable("大字山田二十\u{ad}三番地")], 2, 6)
    is some(("大字山田 / 二十三番地", 1))
  expect fitted([splittable("一〇五番地")], 2, 3) is some(("一〇五 / 番地", 1))
  expect fitted([splittable(each("一〇五番地", "九十九里", "一万5"))], 3, 2) is none
}

test "beside anything but a numeral, a Han numeral is a letter" {
  expect fitted([splittable("一-二")], 2, 2) is some(("一- / 二", 1))
  expect fitted([splittable("一\u{ad}ab")], 2, 2) is some(("一- / ab", 1))
}

test "a Japanese letter keeps its voicing mark or its variation selector" {
  expect fitted([splittable("か\u{3099}葛\u{e0100}城")], 3, 1)
    is some(("か\u{3099} / 葛\u{e0100} / 城", 2))
}

test "all of the Han script counts as letters, including its zero and its radicals" {
  expect fitted([splittable("二⼭〇𠮷")], 4, 1) is some(("二 / ⼭ / 〇 / 𠮷", 3))
}

test "every kana may end a line, and only the small ones and ー may not start one" {
  var kana = "", clinging = ""
  for code in u32(0x3040)..0x3100 {
    char = Char.of(code) else never
    if fitted([splittable("{char}山")], 2, 1) is none { continue }
    kana.push_char(char)
    if fitted([splittable("山{char}")], 2, 1) is none { clinging.push_char(char) }
  }

  expect kana.char_count() == 86 + 90 + 1
  expect clinging == "ぁぃぅぇぉっゃゅょゎゕゖァィゥェォッャュョヮヵヶー"
}

const station = splittable("Haupt\u{ad}bahnhof\u{ad}straße 5", 2)

test "soft hyphens aren't printed and take no room, unless the field's words stay whole" {
  expect fitted([station], 1, 20) is some(("Hauptbahnhofstraße 5", 0))
  whole = each(
    Field { ..station, split_cost: none },
    Field { ..station, wrap_cost: none },
    Field { ..station, importance: :protected },
  )
  expect fitted([whole], 1, 22) == some((station.text, 0))
  expect fitted([whole], 1, 21) is none
}

test "white space is tidied as if the soft hyphens weren't there" {
  text = "\u{ad}\u{a0}a\u{a0}\u{ad} \u{ad} b\u{a0}\u{ad}\u{a0}c\u{a0}\u{ad}"
  expect fitted([splittable(text)], 1, 6) is some(("a b\u{a0}\u{a0}c", 0))
}

test "a separator keeps its soft hyphen" {
  fields = [splittable("a"), Field { ..splittable("b"), join: Join { separator: "\u{ad}" } }]
  expect fitted(fields, 1, 3) is some(("a\u{ad}b", 0))
}

test "a long form matches whatever its soft hyphens, but never a piece of a word" {
  abbreviations: List<Abbreviation> = [
    Abbreviation { long: "North", short: "N" },
    Abbreviation { long: "Boulevard", short: "Blvd" },
  ]
  fields = [Field { ..splittable("12 North-West Boule\u{ad}vard", 3), abbreviations }]
  expect fitted(fields, 1, 18) is some(("12 North-West Blvd", 1))
  expect fitted(fields, 2, 9) is some(("12 North- / West Blvd", 4))
  expect sacrifices(fields, 2, 9)
    == ["street: North-West was split (cost 3)", "street: Boulevard became Blvd (cost 1)"]
  expect fitted(fields, 1, 17) is none
}

test "an abbreviation's soft hyphens are hidden too, and it's listed as it was written" {
  used = Abbreviation { long: "Bou\u{ad}levard", short: "Bl\u{ad}vd.\u{ad}" }
  fields = [Field { ..splittable("Boulevard\u{ad}."), abbreviations: [used] }]
  expect fit(fields, Room { lines: 1, width: 5 }) == Layout {
    lines: ["Blvd."],
    sacrifices: [Sacrifice { field: "street", change: :abbreviated(used), cost: 1 }],
    cost: 1,
  }

  expect fitted(fields, 2, 4) is none
}

test "a split at a soft hyphen adds a hyphen, which takes room" {
  expect fitted([station], 2, 13) is some(("Hauptbahnhof- / straße 5", 2))
  expect sacrifices([station], 2, 13) == ["street: Hauptbahnhofstraße was split (cost 2)"]
  expect fitted([station], 2, 12) is none
  expect fitted([station], 3, 12) is some(("Haupt- / bahnhof- / straße 5", 4))
  expect fitted([splittable("Hauptbahnhofstraße")], 9, 17) is none
}

test "soft hyphens need a letter on each side, and several add one hyphen" {
  expect fitted([splittable("Ze\u{301}\u{ad}\u{ad}ro")], 2, 3) is some(("Ze\u{301}- / ro", 1))
  text = each(
    "12\u{ad}34",
    "ab\u{ad}34",
    "12\u{ad}cd",
    "a.\u{ad}cd",
    "ae\u{ad}\u{301}cd",
    "a\u{200f}\u{ad}cd",
  )
  expect fitted([splittable(text)], 2, 3) is none
}

test "a soft hyphen only marks its own word" {
  expect fitted([splittable("\u{ad} \u{200b} ab\u{ad} \u{ad}\u{a0}cd\u{ad}ef gh")], 4, 3)
    is some(("ab / cd- / ef / gh", 3))
}

test "a soft hyphen adds nothing where the word could be split anyway" {
  expect fitted([splittable(each("ab\u{ad}-cd", "ab-\u{ad}cd"))], 2, 3) is some(("ab- / cd", 1))
  expect fitted([splittable("東京\u{ad}都内")], 2, 3) is some(("東京都 / 内", 1))
  expect fitted([splittable("東京\u{ad}都内")], 2, 2) is some(("東京 / 都内", 1))
}

test "a soft hyphen doesn't part a small kana from a Japanese letter, but may from another" {
  expect fitted([splittable("キ\u{ad}ョー")], 2, 2) is none
  expect fitted([splittable("K\u{ad}ョー")], 2, 2) is some(("K- / ョー", 1))
}

test "a soft hyphen doesn't cut a conjunct" {
  expect fitted([splittable("कक्\u{ad}षमा")], 3, 2) is none
}

test "an added hyphen isn't text, so it doesn't win a tie or make a line fuller" {
  expect fitted([splittable("a\u{ad}山川")], 2, 2) is some(("a山 / 川", 1))
  expect fitted([splittable("ab c\u{ad}de")], 2, 5) is some(("ab / cde", 1))
  expect fitted([splittable("ab\u{ad}cd", 0)], 2, 4) is some(("abcd", 0))
}

test "a field is only named in a refusal if no split makes it fit" {
  fields = [station, Field { ..splittable("Hauptbahnhofstraße"), name: "unmarked" }, maria]
  expect fit(fields, Room { lines: 4, width: 15 }) fails DoesNotFit { fields: ["unmarked"] }
}
