// Compares the package with a model that writes out every layout. The model shares no code with
// the package, and measures whole lines.

import fieldfit {
  Abbreviation, Change, Cost, DoesNotFit, Field, Importance, InvalidField, Join, Layout, Room,
  Sacrifice, fit,
}
import unicode
import ./helpers { is_invisible }

// The world is small, so that phrases overlap, costs tie and rooms are tight.
table Phrase | text: Str {
  one        | "North"
  two        | "North Road"
  three      | "Old North Road"
  repeated   | "Road Road"
  accented   | "Né 7"
  blank      | ""
  stopped    | "North. Road."
  enclosed   | "(North Road), 7"
  parted     | "“Old North,” Road..."
  attached   | "North/ -Road"
  uneven     | " North  Road "
  tabbed     | "Old\tNorth\r\nRoad"
  unbroken   | "North\u{a0}Road Road"
  spaces     | " \t\u{a0}"
  pasted     | "\u{feff} North\u{3000}\u{200b} Road\u{a0}"
  marked     | "North \u{200f} Road\u{200e} \u{ad}"
  unseen     | "\u{61c}\t\u{ad}"
  ignorable  | "\u{3164} a-\u{ffa0} \u{2063} Road\u{fe0f}"
  hyphenated | "Old-North Road"
  chained    | "Né-a-Road-7"
  japanese   | "丸のショ1-9"
  numbered   | "十5 Road 7"
  soft       | "Nor\u{ad}th R\u{ad}oad\u{a0}\u{ad}"
  resized    | "Ilı\u{ad}ca Gieß-ﬂ Road"
}

table Pair    | long: Str       | short: Str {
  north       | "North"         | "N"
  road        | "Road"          | "Rd"
  phrase      | "North Road"    | "NR"
  overlapping | "Old North"     | "O N"
  longer      | "North"         | "Nor th"
  dotted      | "Road"          | "R."
  untidy      | " North\t Road" | " N.  R. "
  stopped     | "Road."         | "Rd"
  hyphenated  | "Old-North"     | "O-No"
  soft        | "No\u{ad}rth"   | "N\u{ad}o"
  widened     | "Road"          | "ßß"
  shouted     | "ROAD"          | "r"
  numbered    | "North"         | "9"
}

table Separator | text: Str {
  space         | " "
  comma         | ", "
  empty         | ""
  word          | " in "
}

type Price = u8 where it <= 4
type Kind = protected | required | optional(Price)

data Sample {
  phrase: Phrase,
  kind: Kind,
  join: (Separator, Price)?,
  wrap_cost: Price?,
  split_cost: Price?,
  pairs: [(Pair, Price); 2],
  in_capitals: Bool = false,
}

type Samples = List<Sample> where it.size <= 4
type Lines = Int where 0 <= it <= 5
type Width = Int where 0 <= it <= 20

fn fields_of(samples: [Sample]) -> List<Field> {
  List.filled_by(samples.size, at => {
    sample = samples[at]
    importance: Importance = match sample.kind {
      :protected => :protected
      :required => :required
      :optional(cost) => :optional(cost)
    }

    Field {
      name: "{at}",
      text: sample.phrase.text,
      importance,
      join: sample.join.map(((separator, cost)) => Join { separator: separator.text, cost }),
      wrap_cost: sample.wrap_cost.map(cost => u32(cost)),
      split_cost: sample.split_cost.map(cost => u32(cost)),
      abbreviations: sample.pairs.map(((pair, cost)) => Abbreviation {
        long: pair.long,
        short: pair.short,
        cost,
      }),
      in_capitals: sample.in_capitals,
    }
  })
}

// A layout so far. `is_open` says whether the next field could join its last line.
data Page {
  lines: List<Text> = [],
  words: List<Text> = [],
  // The indexes of the lines that end with an added hyphen.
  hyphenated: List<Int> = [],
  sacrifices: List<Sacrifice> = [],
  is_open: Bool = false,
  is_after_missing: Bool = false,
}

fn Page.paying(self, field: Field, change: Change, cost: Cost) -> Page {
  if change is :joined and cost == 0 { return self }
  Page { ..self, sacrifices: @sacrifices + [Sacrifice { field: field.name, change, cost }] }
}

fn Page.with_line(self, text: Str) -> Page {
  Page { ..self, lines: @lines + [Text(text)], is_open: true }
}

fn Page.with_more(take self, text: Str) -> Page {
  @lines[@lines.size - 1].add(text)
  self
}

fn Page.fits(self, room: Room) -> Bool {
  @lines.size <= room.lines and @lines.all(line => unicode.grapheme_count(line) <= room.width)
}

fn Page.separator_before(self, word: Str, join: Join) -> Text {
  if not @is_after_missing or join.separator != "" { return join.separator }
  last = unicode.graphemes(@lines[@lines.size - 1]).last() else never
  if is_numeral(last) and is_numeral(word) { " " } else { "" }
}

fn with_word(page: Page, field: Field, word: Str, is_first: Bool) -> List<Page> {
  var pages = List<Page>()
  if is_first {
    pages.push(page.with_line(word))
    if page.is_open and field.join is some(join) {
      separator = page.separator_before(word, join)
      pages.push(page.with_more(separator + word).paying(field, :joined, join.cost))
    }
  } else {
    pages.push(page.with_more(" {word}"))
    if field.wrap_cost is some(cost) {
      pages.push(page.with_line(word).paying(field, :wrapped, cost))
    }
  }

  for edit next in pages {
    next.words.push(word)
    next.is_after_missing = false
  }

  pages
}

fn is_letter(character: Str) -> Bool {
  char = character.char_list()[0]
  unicode.is_letter(char) and not is_invisible(char) or is_chinese_or_japanese(character)
}

fn is_chinese_or_japanese(character: Str) -> Bool {
  char = character.char_list()[0]
  unicode.script(char).label == "Hani" or char is 'ぁ'..='ゖ' | 'ァ'..='ヺ' | 'ー'
}

fn is_numeral(character: Str) -> Bool {
  char = character.char_list()[0]
  unicode.is_digit(char) or "〇一二三四五六七八九十百千万".char_list().has(char)
}

// What ends the line if the word is split between these characters, or none if it can't be.
fn line_ending(before: [Str], next: Str, is_marked: Bool) -> Text? {
  last = try before.last()
  if is_numeral(last) and is_numeral(next) { return none }
  if last is "-" | "\u{2010}"
      and before.size > 1
      and is_letter(before[before.size - 2])
      and is_letter(next) {
    return ""
  }

  first = next.char_list()[0]
  if is_chinese_or_japanese(last) and (is_chinese_or_japanese(next) or unicode.is_digit(first)) {
    return if "ー々ぁぃぅぇぉっゃゅょゎゕゖァィゥェォッャュョヮヵヶ".char_list().has(first) {
      none
    } else {
      ""
    }
  }

  if is_marked and is_letter(last) and is_letter(next) { "-" } else { none }
}

fn may_split(field: Field) -> Bool {
  field.split_cost is not none
    and field.wrap_cost is not none
    and field.importance is not :protected
}

// `ending` is what's added to the line before it.
data Piece { ending: Text = "", text: Text = "" }

// Each way to write the word over one or more lines.
fn splittings(field: Field, typed: Str) -> List<List<Piece>> {
  word = tidied(field, typed)
  parts = typed.split_text("\u{ad}")
  marked = List.filled_by(parts.size, count => tidied(field, parts[..count].join("")))
  characters = unicode.graphemes(word).list()
  var ways: List<List<Piece>> = [[Piece {}]]
  for at, character in characters {
    is_marked = marked.has(characters[..at].join(""))
    if line_ending(characters[..at], character, is_marked) is some(ending) {
      ways.append(ways.map(way => way + [Piece { ending }]))
    }

    for edit way in ways { way[way.size - 1].text.add(character) }
  }

  ways
}

// Only for a field that isn't protected.
fn in_its_case(field: Field, word: Str) -> Text {
  if field.in_capitals { unicode.upper(word) } else { word }
}

// Adds one of the field's own words, whole or split.
fn with_own_word(page: Page, field: Field, typed: Str, is_first: Bool) -> List<Page> {
  if not may_split(field) { return with_word(page, field, typed, is_first) }
  word = tidied(field, typed)
  cost = field.split_cost else never
  splittings(field, typed).flat_map(pieces => {
    var pages = with_word(page, field, pieces[0].text, is_first)
    for edit next in pages {
      next.words[next.words.size - 1] = word
      for piece in pieces[1..] {
        if piece.ending == "-" { next.hyphenated.push(next.lines.size - 1) }
        next = next.with_more(piece.ending).with_line(piece.text).paying(field, :split(word), cost)
      }
    }

    pages
  })
}

fn is_blank(text: Str) -> Bool {
  text.chars.all(char => char.is_space() or is_invisible(char))
}

// Turns each run of white space into one space, unless it's all no-break spaces inside the text.
fn words_in(text: Str) -> List<Text> {
  chars = text.char_list()
  runs = chars.chunks_by(char => char.is_space())
  var spaced = ""
  for at, run in runs {
    is_held = 0 < at < runs.size - 1 and run.all(char => char is '\u{a0}' | '\u{2007}' | '\u{202f}')
    spaced.add(if run[0].is_space() and not is_held { " " } else { text_of(run) })
  }

  spaced.split(' ').filter(word => not is_blank(word)).map(word => Text(word))
}

// The text as the field would print it on one line.
fn tidied(field: Field, text: Str) -> Text {
  seen = text.char_list().filter(char => char != '\u{ad}' or not may_split(field))
  words_in(text_of(seen)).join(" ")
}

fn is_marks(chars: [Char]) -> Bool { chars.all(char => "“”().,".char_list().has(char)) }

fn text_of(chars: [Char]) -> Text { chars.map(char => "{char}").join("") }

// What the words become if they're the long form. It tries each way to peel marks off their ends.
fn short_form(field: Field, words: [Text], used: Abbreviation) -> List<Text>? {
  chars = tidied(field, words.join(" ")).char_list()
  long = tidied(field, used.long)
  for start in 0..chars.size {
    for end in start..=chars.size {
      if not is_marks(chars[..start]) or not is_marks(chars[end..]) { continue }
      if text_of(chars[start..end]) != long { continue }
      short = tidied(field, used.short)
      is_doubled = short.ends_with(".") and chars.get(end) == '.'
      rest = if is_doubled { end + 1 } else { end }
      return words_in(text_of(chars[..start]) + short + text_of(chars[rest..]))
    }
  }

  none
}

fn with_words(pages: [Page], field: Field, words: [Text], is_first: Bool) -> List<Page> {
  if words.is_empty() { return copy pages }
  plain = pages.flat_map(page => with_own_word(page, field, in_its_case(field, words[0]), is_first))
  var all = with_words(plain, field, words[1..], false)
  for used in field.abbreviations {
    long = words_in(used.long)
    written = short_form(field, words.first_items(long.size), used) else continue
    short = written.map(word => in_its_case(field, word))
    var shortened = pages
      .flat_map(page => with_word(page, field, short[0], is_first))
      .map(page => page.paying(field, :abbreviated(used), used.cost))
    for word in short[1..] {
      shortened = shortened.flat_map(page => with_word(page, field, word, false))
    }

    all.append(with_words(shortened, field, words[long.size..], false))
  }

  all
}

fn with_field(page: Page, field: Field) -> List<Page> {
  without = Page {
    ..page,
    is_open: page.is_open and field.join is not none,
    is_after_missing: true,
  }

  if is_blank(field.text) { return [without] }
  if field.importance is :protected { return with_word(page, field, field.text, true) }
  var pages = with_words([page], field, words_in(field.text), true)
  if field.importance is :optional(cost) { pages.push(without.paying(field, :dropped, cost)) }
  pages
}

fn every_layout(fields: [Field], room: Room) -> List<Page> {
  var pages: List<Page> = [Page {}]
  for field in fields {
    pages = pages.flat_map(page => with_field(page, field).filter(next => next.fits(room)))
  }

  pages
}

fn Page.cost(self) -> Int { @sacrifices.sum(each => Int(each.cost)) }

fn Page.layout(self) -> Layout {
  Layout { lines: @lines, sacrifices: @sacrifices, cost: @cost() }
}

fn Page.rank(self) -> (Int, Int, Int, Int, Int, Int, Int) {
  changes = @sacrifices.map(sacrifice => sacrifice.change)
  drops = changes.count(change => change is :dropped)
  abbreviations = changes.count(change => change is :abbreviated(_))
  text = @words.sum(word => unicode.grapheme_count(word))
  splits = changes.count(change => change is :split(_))
  wraps = changes.count(change => change is :wrapped)
  (@cost(), drops, abbreviations, -text, splits, wraps, @lines.size)
}

// How full each line is. An added hyphen doesn't count, or it would tie with the next letter.
fn Page.widths(self) -> List<Int> {
  List.filled_by(
    @lines.size,
    at => unicode.grapheme_count(@lines[at]) - @hyphenated.count(line => line == at),
  )
}

fn Page.losses(self) -> List<Sacrifice> {
  @sacrifices.filter(made => made.change is :abbreviated(_) | :dropped)
}

fn Page.has_same_words(self, other: Page) -> Bool {
  is_split = @sacrifices.any(made => made.change is :split(_))
  @losses() == other.losses()
    and @words == other.words
    and (not is_split or @sacrifices == other.sacrifices)
}

fn fits_without(fields: [Field], names: [Text], room: Room) -> Bool {
  rest =
    fields.map(field => if names.has(field.name) { Field { ..field, text: "" } } else { field })
  not every_layout(rest, room).is_empty()
}

// The room goes to protected fields and then to required ones, each in order.
fn left_over(fields: [Field], room: Room) -> List<Text> {
  needed = fields.filter(field => field.importance is not :optional(_))
  var names = needed.map(field => field.name)
  for field in needed.sorted_by(field => field.importance is :required) {
    others = names.filter(name => name != field.name)
    if fits_without(fields, others, room) { names = others }
  }

  names
}

// Only a protected field's white space is printed as it is, so only there is a tab invalid.
fn first_invalid(fields: [Field]) -> Text? {
  invalid = try fields.first_where(field => {
    field.importance is :protected and not is_blank(field.text) and field.text.has('\t')
  })

  invalid.name
}

fn expect_model_answer(fields: [Field], room: Room) {
  if first_invalid(fields) is some(name) {
    expect fit(fields, room) fails InvalidField(invalid) and invalid.name == name
    return
  }

  layouts = every_layout(fields, room)
  layout = fit(fields, room) catch DoesNotFit(refusal) {
    expect layouts.is_empty()
    expect refusal.fields == left_over(fields, room)
    expect fits_without(fields, refusal.fields, room)
    for name in refusal.fields {
      expect fields.any(field => field.name == name and field.importance is not :optional(_))
      expect not fits_without(fields, refusal.fields.filter(other => other != name), room)
    }

    return
  }

  page = layouts.filter(each => each.layout() == layout).min_by(each => each.rank())
    else panic("the model has no such layout")
  expect layout.lines.all(line => not is_blank(line))
  expect layouts.all(other => page.rank() <= other.rank())

  // Where only the line breaks differ, it fills the earlier lines.
  ties = layouts.filter(other => other.rank() == page.rank() and other.has_same_words(page))
  expect ties.all(other => page.widths() >= other.widths())
}

test "fit returns the model's best layout, or names fields that have to go" (
  samples: Samples,
  lines: Lines,
  width: Width,
) {
  expect_model_answer(fields_of(samples), Room { lines, width })
}

// Drawn samples seldom bring a phrase, its abbreviation and a room that needs it together.
test "fit agrees with the model on each phrase and abbreviation, in each small room" {
  fields = fields_of([
    Sample {
      phrase: each(Phrase.all),
      kind: :required,
      join: none,
      wrap_cost: 1,
      split_cost: each(none, 1),
      pairs: [(each(Pair.all), 1), (:road, 2)],
      in_capitals: each(false, true),
    },
  ])
  for lines in 1..=3 {
    for width in 1..=20 { expect_model_answer(fields, Room { lines, width }) }
  }
}

// Drawn samples seldom have free joins and free wraps side by side.
test "fit agrees with the model when everything is free, so that every layout ties" {
  set_time_limit(120s)
  fields = fields_of(List.filled_by(3, at => Sample {
    phrase: each(Phrase.one, Phrase.repeated, Phrase.three),
    kind: if at == 1 { each(Kind.required, Kind.optional(0)) } else { :required },
    join: (:space, 0),
    wrap_cost: 0,
    split_cost: none,
    pairs: [(:phrase, 0), (:overlapping, 0)],
  }))

  for lines in 2..=4 {
    for width in 8..=15 { expect_model_answer(fields, Room { lines, width }) }
  }
}

test "fit agrees with the model when splits are free too" {
  set_time_limit(120s)
  fields = fields_of(List.filled_by(2, _ => Sample {
    phrase: each(Phrase.repeated, Phrase.hyphenated, Phrase.chained, Phrase.japanese, Phrase.soft),
    kind: :required,
    join: (:space, 0),
    wrap_cost: 0,
    split_cost: 0,
    pairs: [(:road, 0), (:hyphenated, 0)],
  }))

  for lines in 2..=5 {
    for width in 4..=15 { expect_model_answer(fields, Room { lines, width }) }
  }
}

table Bit     | text: Str {
  digit       | "1"
  han         | "十山二"
  letter      | "a"
  two_numbers | "2 3\u{301}"
  blank       | ""
}

// Drawn samples seldom have two numerals with only a missing field between them.
test "fit agrees with the model on numbers that are joined by empty separators" {
  set_time_limit(120s)
  fields = List.filled_by(4, at => Field {
    name: "{at}",
    text: each(Bit.all).text,
    importance: if at == 1 { :optional(each(0, 3)) } else { :required },
    join: Join { separator: "" },
    split_cost: 1,
    abbreviations: [
      Abbreviation { long: "1", short: "i" },
      Abbreviation { long: "十山二", short: "5" },
    ],
  })

  for lines in 1..=2 {
    for width in 2..=7 { expect_model_answer(fields, Room { lines, width }) }
  }
}

table Scrap  | text: Str {
  letter     | "a"
  period     | "."
  bracket    | "("
  slash      | "/"
  space      | " "
  tab        | "\t"
  no_break   | "\u{a0}"
  line_break | "\u{2028}"
  zero_width | "\u{200b}"
  soft       | "\u{ad}"
}

type Scraps = List<Scrap> where it.size <= 4

// The text has the long form twice, so it matches whenever what's beside it allows.
test "fit agrees with the model on odd abbreviations, such as one that's all punctuation" (
  parts: [Scraps; 5],
  split_cost: Price?,
  in_capitals: Bool,
  lines: Lines,
) {
  set_time_limit(120s)
  [long, short, before, between, after] =
    parts.map(scraps => scraps.map(scrap => scrap.text).join("")) else never
  field = Field {
    name: "x",
    text: "{before}{long}{between}{long}{after}",
    split_cost: split_cost.map(cost => u32(cost)),
    abbreviations: [Abbreviation { long, short }],
    in_capitals,
  }

  if is_blank(long) or is_blank(short) {
    expect fit([field], Room { lines, width: 20 }) fails InvalidField { .. }
    return
  }

  for width in 1..=12 { expect_model_answer([field], Room { lines, width }) }
}

test "fit agrees with the model that a long form can't touch a no-break space that's kept" {
  (text, long) = each((".\u{a0}.", "."), ("North\u{a0},", "North"))
  fields = [Field { name: "x", text, abbreviations: [Abbreviation { long, short: "." }] }]
  for width in 1..=7 { expect_model_answer(fields, Room { lines: 1, width }) }
  expect fit(fields, Room { lines: 1, width: 2 }) fails DoesNotFit { .. }
}

// Each of the starts, followed by each run of 1 to `longest` of the characters.
fn short_runs(starts: [Text], characters: Str, longest: Size) -> List<Text> {
  var all = List<Text>(), texts = copy starts
  for _ in 0..longest {
    texts = texts.flat_map(text => characters.char_list().map(char => "{text}{char}"))
    all.extend(texts)
  }

  all
}

expect short_runs(["x"], "ab", 2) == ["xa", "xb", "xaa", "xab", "xba", "xbb"]

// One of each kind of character that a split can depend on.
const splitting = "a\u{301}-\u{ad}山ョ十1\u{a0} "

test "fit splits each short run of letters, hyphens and marks just where the model does" {
  set_time_limit(120s)
  for text in short_runs(["a", "山"], splitting, 4) {
    // The model would merge an accent with the space before it, and the package doesn't.
    if text.replace("\u{ad}", "").replace("\u{a0}", "").contains(" \u{301}") { continue }
    field = Field { name: "x", text, split_cost: 1 }
    for width in 1..=4 { expect_model_answer([field], Room { lines: 5, width }) }
  }
}

// Capitals that have fewer bytes, more bytes or more characters, and what a split depends on.
const resizing = "ıɐß\u{345}\u{ad}-山 "

test "fit splits each short run in capitals just where the model does" {
  set_time_limit(120s)
  for text in short_runs(["ı", "ß"], resizing, 4) {
    field = Field { name: "x", text, split_cost: 1, in_capitals: true }
    for width in 1..=4 { expect_model_answer([field], Room { lines: 5, width }) }
  }
}

// A letter, and one of each kind of blank character.
const spacing = "a \u{b}\u{3000}\u{a0}\u{202f}\u{200b}\u{200f}"

test "fit finds the model's words in each short run of letters and blank characters" {
  for text in short_runs([""], spacing, 5) {
    layout = fit([Field { name: "x", text }], Room { lines: 1, width: 5 })
    expect layout.lines.join("") == words_in(text).join(" ") and layout.cost == 0
  }
}

fn cost_in(fields: [Field], room: Room) -> Int? {
  layout = fit(fields, room) catch DoesNotFit(_) { return none }
  layout.cost
}

test "more room never costs more" (samples: List<Sample>, lines: Lines, width: Width) {
  // Without the invalid fields, which no room would take.
  fields = fields_of(samples).filter(field => first_invalid([field]) is none)
  cost = cost_in(fields, Room { lines, width }) else return
  expect cost_in(fields, Room { lines: lines + 1, width }) is some(taller) and taller <= cost
  expect cost_in(fields, Room { lines, width: width + 1 }) is some(wider) and wider <= cost
}
