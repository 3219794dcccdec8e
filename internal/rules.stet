// What a layout is, in the caller's terms. The claims of `fit` are written in these, and none of
// them mentions the graph or calls the package's code, so a slip there can't change them too.

import unicode
import unicode/forms
import ../fieldfit { Abbreviation, Change, Cost, Field, Join, Problem, Room, Sacrifice }
import ./casing
import ./graph { Charge, Condition, SharedChange, Step }

// Whether the steps are a way to lay the fields out in the room.
pub spec fn is_layout(fields: [Field], steps: [Step], room: Room) -> Bool {
  arranges(fields, steps) and fits(steps, room)
}

pub spec fn has_layout(fields: [Field], room: Room) -> Bool {
  opaque

  any steps: List<Step> { is_layout(fields, steps, room) }
}

// Whether the steps place each field in turn, and do nothing else.
pub spec fn arranges(fields: [Field], steps: [Step]) -> Bool {
  field = fields.last() else return steps.is_empty()
  any cut in 0..steps.size {
    arranges(fields[..fields.size - 1], steps[..cut]) and places(field, steps[cut..])
  }
}

// Where the last field's steps begin.
pub spec fn last_cut(fields: [Field], steps: [Step]) -> Int {
  require fields.size > 0, arranges(fields, steps)
  claim 0 <= result < steps.size and arranges(fields[..fields.size - 1], steps[..result])
  claim places(fields[fields.size - 1], steps[result..])

  range_list(0, steps.size).first_where(cut => {
    0 <= cut < steps.size
      and arranges(fields[..fields.size - 1], steps[..cut])
      and places(fields[fields.size - 1], steps[cut..])
  }) else never
}

pub spec fn places(field: Field, steps: [Step]) -> Bool {
  opaque

  if steps.size == 1 and leaves_out(field, steps[0]) { return true }
  not is_blank(field.text) and any wording: Wording {
    is_wording(field, wording.terms) and prints(field, wording.terms, steps)
  }
}

// A blank field is left out for nothing, and an optional one at its cost.
pub spec fn leaves_out(field: Field, step: Step) -> Bool {
  if step.placement != (if field.join is none { :close_line } else { :leave_open }) { return false }
  if step.kept != 0 or step.condition is not :always { return false }
  if is_blank(field.text) { return step.charges.is_empty() }
  field.importance is :optional(cost) and step.charges == listed(field, :dropped, cost)
}

pub spec fn prints(field: Field, terms: [Term], steps: [Step]) -> Bool {
  steps.size == terms.size
    and every at, step in steps { prints_term(field, terms[at], at == 0, step) }
}

// Whether the step prints just the term and what goes before it, and lists just what that gives up.
pub spec fn prints_term(field: Field, term: Term, is_first: Bool, step: Step) -> Bool {
  opaque

  if step.kept != characters_in(term.text) { return false }

  // Only a join can depend on how the line ends.
  is_join = is_first and term.seam is none and step.placement is :extend_line(_)
  if not is_join and step.condition is not :always { return false }
  if term.seam is some(seam) { return continues_word(field, seam, term.text, step) }
  shortening = if term.abbreviation is some(used) {
    listed(field, :abbreviated(used), used.cost)
  } else {
    []
  }

  match step.placement {
    :start_line(piece) if is_first => piece.text == term.text and step.charges == shortening
    :start_line(piece) => {
      cost = field.wrap_cost else return false
      piece.text == term.text and step.charges == listed(field, :wrapped, cost) + shortening
    }
    :extend_line(piece) if is_first => {
      join = field.join else return false
      joining = if join.cost > 0 { listed(field, :joined, join.cost) } else { [] }
      separator = separator_for(join, term.text, step.condition) else return false
      piece.text == separator + term.text and step.charges == joining + shortening
    }
    :extend_line(piece) => piece.text == " ".bytes + term.text and step.charges == shortening
    :hyphenate(_) | :close_line | :leave_open => false
  }
}

// What a join prints before its first word, or none if it has no step with that condition. A
// numeral that joins by an empty separator has one step for a gap, and one for anywhere else. Any
// other join has a single step.
spec fn separator_for(join: Join, word: [u8], condition: Condition) -> [u8]? {
  if join.separator.is_empty() and starts_with_numeral(word) {
    match condition {
      :at_gap => " ".bytes
      :not_at_gap => "".bytes
      :always => none
    }
  } else {
    if condition is :always { join.separator.bytes } else { none }
  }
}

// A later piece of a word follows the one before with nothing between, or is split from it.
spec fn continues_word(field: Field, seam: Seam, text: [u8], step: Step) -> Bool {
  match step.placement {
    :extend_line(piece) => piece.text == text and step.charges.is_empty()
    :start_line(piece) | :hyphenate(piece) => piece.text == text
      and (step.placement is :hyphenate(_)) == seam.adds_hyphen
      and lists_split(field, seam.word, step.charges)
    :close_line | :leave_open => false
  }
}

spec fn lists_split(field: Field, word: [u8], charges: [Charge]) -> Bool {
  charges is [made]
    and made.field == field.name
    and field.split_cost == some(made.cost)
    and made.change is :split(whole)
    and whole.value == word
}

// Whether the bytes can be used as a Str, as any word of a Text can.
spec fn is_text(bytes: [u8]) -> Bool { is_utf8(bytes) and bytes.size <= 1 << 48 }

spec fn first_char(text: Str) -> Char? { text.char_list().first() }

// Counts them as a reader sees them.
spec fn characters_in(word: [u8]) -> Int {
  if is_text(word) { unicode.grapheme_count(word) } else { 0 }
}

spec fn listed(field: Field, change: SharedChange, cost: Cost) -> [Charge] {
  [Charge { field: field.name, change, cost }]
}

// A word to print, or a piece of one. The first word of a short form carries its abbreviation, and
// each piece but the first carries the seam before it.
pub spec data Term { text: List<u8>, abbreviation: Abbreviation? = none, seam: Seam? = none }

// A place where the word may be split.
pub spec data Seam { word: List<u8>, adds_hyphen: Bool = false }

pub spec data Wording { terms: List<Term> }

// Whether the terms are one of the ways to word the field.
pub spec fn is_wording(field: Field, terms: [Term]) -> Bool {
  if field.importance is :protected { return terms == [Term { text: field.text.bytes }] }

  spells(field, words_of(field).size, field.abbreviations, terms)
}

pub spec fn words_of(field: Field) -> [[u8]] { words_in(as_read(field, field.text)) }

pub spec fn printed_words(field: Field) -> [[u8]] {
  words_of(field).map(word => cased(field, word))
}

pub spec fn prints_capitals(field: Field) -> Bool {
  field.importance is not :protected and field.in_capitals
}

pub spec fn cased(field: Field, text: [u8]) -> [u8] {
  if prints_capitals(field) { capitals_of(text) } else { text }
}

pub spec fn capitals_of(text: [u8]) -> [u8] {
  opaque

  unicode.utf8_of_chars(capital_codes(utf8_chars(text)))
}

// Unicode's full upper case, which takes no notice of the language.
pub spec fn capital_codes(codes: [Int]) -> [Int] { forms.apply_mapping(:upper, codes) }

// A field that may be split doesn't see the soft hyphens in its text or its abbreviations.
pub spec fn as_read(field: Field, text: [u8]) -> [u8] {
  if may_split(field) { text.replace("\u{ad}", "") } else { text }
}

// What's between the text's white space, without the words that would be blank as a field.
pub spec fn words_in(text: [u8]) -> [[u8]] {
  decreases text.size

  code = first_code(text) else return []
  if is_white_space(code) { return words_in(after_first(text)) }
  word = text[..word_size(text)]
  (if is_blank(word) { [] } else { [word] }) + words_in(text[word.size..])
}

// The bytes in the word that starts the text. No-break spaces are part of it only if more of it
// comes after them.
pub spec fn word_size(text: [u8]) -> Int {
  decreases text.size
  claim 0 <= result <= text.size
  claim if first_code(text) is some(code) and not is_white_space(code) { result > 0 }

  code = first_code(text) else return 0
  if is_white_space(code) and code is not 0xa0 | 0x2007 | 0x202f { return 0 }
  rest = word_size(after_first(text))
  if is_white_space(code) and rest == 0 { 0 } else { utf8_width(text[0]) + rest }
}

pub spec fn first_code(text: [u8]) -> Int? {
  if text.size > 0 and utf8_whole(text, 0) { utf8_point(text, 0) } else { none }
}

pub spec fn after_first(text: [u8]) -> [u8] {
  require first_code(text) is not none

  text[utf8_width(text[0])..]
}

// Unicode's White_Space property.
pub spec fn is_white_space(code: Int) -> Bool {
  code is 9..=13 | 32 | 0x85 | 0xa0 | 0x1680 | 0x2000..=0x200a
    or code is 0x2028 | 0x2029 | 0x202f | 0x205f | 0x3000
}

pub spec fn is_blank(text: [u8]) -> Bool {
  every code in utf8_chars(text) { is_blank_code(code) }
}

// White space, and the default ignorable characters that aren't refused as controls.
pub spec fn is_blank_code(code: Int) -> Bool {
  is_white_space(code) or unicode.is_default_ignorable_spec(code) and not is_control(code)
}

// Whether the terms are the field's first few words in order, with only short forms in place of
// any.
pub spec fn spells(field: Field, count: Int, abbreviations: [Abbreviation], terms: [Term]) -> Bool {
  require 0 <= count <= words_of(field).size
  decreases count

  if count == 0 { return terms.is_empty() }
  pieces = pieces_of(field, count - 1)
  is_kept = ends_in(terms, pieces)
    and spells(field, count - 1, abbreviations, terms[..terms.size - pieces.size])
  is_kept or any used in abbreviations {
    short_form(field, words_of(field)[..count], used) is some(short)
      and ends_in(terms, short_terms(short, used))
      and spells(
        field,
        count - words_in(as_read(field, used.long)).size,
        abbreviations,
        terms[..terms.size - short.size],
      )
  }
}

pub spec fn ends_in(terms: [Term], ending: [Term]) -> Bool {
  start = terms.size - ending.size
  start >= 0 and every at, term in ending { terms[start + at] == term }
}

// A short form's words are whole, and the first of them has the abbreviation.
pub spec fn short_terms(words: [[u8]], used: Abbreviation) -> [Term] {
  range_list(0, words.size)
    .map(at => Term { text: words[at], abbreviation: if at == 0 { used } else { none } })
}

pub spec fn may_split(field: Field) -> Bool {
  field.importance is not :protected
    and field.wrap_cost is not none
    and field.split_cost is not none
}

// The field's word at that index as it's printed, cut at each place where it may be split.
pub spec fn pieces_of(field: Field, index: Int) -> [Term] {
  require 0 <= index < words_of(field).size

  word = printed_words(field)[index]
  if not may_split(field) { return [Term { text: word }] }
  pieces_before(word, word_marks(field, index), word.size)
}

// The field's marks, from the first byte of its word at that index.
pub spec fn word_marks(field: Field, index: Int) -> [Bool] {
  require 0 <= index < words_of(field).size

  text = as_read(field, field.text)
  proof casing.keeps_words(field, text)
  marks_of(cased(field, field.text)).last_items(tails_in(cased(field, text))[index])
}

// For each byte that's left without the soft hyphens, whether it starts the text or follows one.
pub spec fn marks_of(text: [u8]) -> [Bool] {
  text.text_parts("\u{ad}").flat_map(part => range_list(0, part.size).map(at => at == 0))
}

// For each of the text's words, the bytes from its start to the end of the text.
pub spec fn tails_in(text: [u8]) -> [Int] {
  decreases text.size
  claim result.size == words_in(text).size and every tail in result { tail > 0 }

  code = first_code(text) else return []
  if is_white_space(code) { return tails_in(after_first(text)) }
  word = text[..word_size(text)]
  (if is_blank(word) { [] } else { [text.size] }) + tails_in(text[word.size..])
}

// The marks begin with that of the word's first byte.
pub spec fn pieces_before(word: [u8], marks: [Bool], end: Int) -> [Term] {
  require 0 <= end <= word.size
  decreases end
  claim result.is_empty() == (end == 0)

  if end == 0 { return [] }
  start = piece_start(word, marks, end)
  pieces_before(word, marks, start)
    + [Term { text: word[start..end], seam: seam_at(word, marks, start) }]
}

// The last seam before `end`, or else the word's start.
pub spec fn piece_start(word: [u8], marks: [Bool], end: Int) -> Int {
  require end > 0
  decreases end
  claim 0 <= result < end and (result == 0 or seam_at(word, marks, result) is not none)

  at = end - 1
  if at == 0 or seam_at(word, marks, at) is not none { at } else { piece_start(word, marks, at) }
}

// The places where a word may be split. Each is between two characters, as a reader sees them.
pub spec fn seam_at(word: [u8], marks: [Bool], at: Int) -> Seam? {
  opaque

  claim if result is some(seam) { 0 < at < word.size and seam.word == word }

  if not (is_text(word) and 0 < at < word.size) { return none }
  if character_start(word, at) != at { return none }
  previous = character_start(word, at - 1)
  before = base_at(word, at - 1)
  after = base_at(word, at)
  if is_numeral(before) and is_numeral(after) { return none }
  is_hyphen = word[previous..at] == "-".bytes or word[previous..at] == "\u{2010}".bytes
  if is_hyphen and is_letter(base_at(word, previous - 1)) and is_letter(after) {
    return Seam { word }
  }

  if is_chinese_or_japanese(before) and (is_chinese_or_japanese(after) or is_digit(after)) {
    return if never_starts_a_line(after) { none } else { Seam { word } }
  }

  is_marked = marks.get(at) is some(true)
  if is_marked and is_letter(before) and is_letter(after) {
    Seam { word, adds_hyphen: true }
  } else {
    none
  }
}

// The first code point of the character that has the byte at that index. Any others are accents.
pub spec fn base_at(word: Str, at: Int) -> Char? {
  if 0 <= at < word.size { first_char(word[character_start(word, at)..]) } else { none }
}

// Where the character, as a reader sees it, that has the byte at that index starts.
pub spec fn character_start(word: Str, at: Int) -> Int {
  decreases max(at, 0)
  claim 0 <= result <= max(at, 0) and word.is_boundary(result)

  if at <= 0 { return 0 }
  start = character_start(word, at - 1)
  if start + unicode.first_grapheme_size(word[start..]) == at { at } else { start }
}

// Unicode counts the Hangul fillers as letters, but they're blank.
pub spec fn is_letter(base: Char?) -> Bool {
  char = base else return false
  unicode.is_letter(char) and not is_blank_code(Int(char)) or is_chinese_or_japanese(base)
}

pub spec fn is_digit(base: Char?) -> Bool { base is some(char) and unicode.is_digit(char) }

// A decimal digit, or the Han for 0 to 10, 100, 1,000 or 10,000.
pub spec fn is_numeral(base: Char?) -> Bool {
  char = base else return false
  unicode.is_digit(char)
    or Int(char) is 0x3007 | 0x4e00 | 0x4e8c | 0x4e09 | 0x56db | 0x4e94 | 0x516d
    or Int(char) is 0x4e03 | 0x516b | 0x4e5d | 0x5341 | 0x767e | 0x5343 | 0x4e07
}

pub spec fn starts_with_numeral(text: [u8]) -> Bool {
  opaque

  is_text(text) and is_numeral(first_char(text))
}

pub spec fn ends_with_numeral(text: Str) -> Bool {
  opaque

  starts_with_numeral(text[unicode.grapheme_start(text, text.size - 1)..])
}

// Whether a numeral and then the text are one character.
pub spec fn is_accents(text: [u8]) -> Bool {
  opaque

  characters_in("0".bytes + text) == 1
}

pub spec fn is_chinese_or_japanese(base: Char?) -> Bool {
  char = base else return false
  if unicode.is_digit(char) { return false }
  unicode.script(char) is :han or Int(char) is 0x3041..=0x3096 | 0x30a1..=0x30fa | 0x30fc
}

// The long vowel mark, the repeat mark and the small kana. Katakana are 0x60 after their hiragana.
pub spec fn never_starts_a_line(base: Char?) -> Bool {
  char = base else return false
  hiragana = if Int(char) >= 0x30a1 { Int(char) - 0x60 } else { Int(char) }
  Int(char) is 0x30fc | 0x3005
    or hiragana is 0x3041 | 0x3043 | 0x3045 | 0x3047 | 0x3049 | 0x3063
    or hiragana is 0x3083 | 0x3085 | 0x3087 | 0x308e | 0x3095 | 0x3096
}

// The words that replace the last few of `words`, or none unless those are the long form with only
// punctuation around it. They're matched as they were written, and returned as they're printed.
pub spec fn short_form(field: Field, words: [[u8]], used: Abbreviation) -> [[u8]]? {
  opaque

  claim result is none or 0 < words_in(as_read(field, used.long)).size <= words.size

  long_words = words_in(as_read(field, used.long))
  if not (0 < long_words.size <= words.size) { return none }
  phrase = words[words.size - long_words.size..].join(" ")
  long = long_words.join(" ")
  at = first_split_index(phrase, long, 0)
  if at < 0 { return none }
  before = phrase[..at]
  after = phrase[at + long.size..]
  if not all_punctuation(before) or not all_punctuation(after) { return none }
  short = words_in(as_read(field, used.short)).join(" ")
  is_doubled = short.ends_with(".") and after.starts_with(".")
  words_in(cased(field, before + short + if is_doubled { after[1..] } else { after }))
}

pub spec fn all_punctuation(text: [u8]) -> Bool {
  every code in utf8_chars(text) {
    code is ',' | ';' | ':' | '.' | '!' | '?' | 0xa1 | 0xbf
      or code is '(' | ')' | '[' | ']'
      or code is '"' | '\'' | 0xab | 0xbb | 0x2018 | 0x2019 | 0x201c | 0x201d | 0x201e
  }
}

// Whether the steps make few enough lines, each narrow enough, and each can follow those before it.
pub spec fn fits(steps: [Step], room: Room) -> Bool {
  is_connected(steps)
    and widths_of(steps).size <= room.lines
    and every width in widths_of(steps) { width <= room.width }
}

// The width of each line is the total of its pieces' widths, and one for an added hyphen.
pub spec fn widths_of(steps: [Step]) -> [Int] {
  last = steps.last() else return []
  widths = widths_of(steps[..steps.size - 1])
  match last.placement {
    :start_line(piece) => widths + [piece.width]
    :hyphenate(piece) => {
      width = widths.last() else return []
      widths.with_item_at(widths.size - 1, width + 1) + [piece.width]
    }
    :extend_line(piece) => {
      width = widths.last() else return []
      widths.with_item_at(widths.size - 1, width + piece.width)
    }
    :close_line | :leave_open => widths
  }
}

pub spec fn is_connected(steps: [Step]) -> Bool {
  last = steps.last() else return true
  earlier = steps[..steps.size - 1]
  is_connected(earlier)
    and (last.placement is not :extend_line(_) | :hyphenate(_) or is_open(earlier))
    and (last.condition is :always or (last.condition is :at_gap) == is_at_gap(earlier))
}

// Whether a numeral ends the open line, and a field has been left out since it was printed.
pub spec fn is_at_gap(steps: [Step]) -> Bool {
  steps.last() is some(last) and last.placement is :leave_open and is_after_numeral(steps)
}

pub spec fn is_after_numeral(steps: [Step]) -> Bool {
  last = steps.last() else return false
  was_after_numeral = is_after_numeral(steps[..steps.size - 1])
  match last.placement {
    :start_line(piece) | :hyphenate(piece) => ends_with_numeral(piece.text)
    :extend_line(piece) => ends_with_numeral(piece.text)
      or was_after_numeral and piece.width == 1 and is_accents(piece.text)
    :close_line => false
    :leave_open => was_after_numeral
  }
}

pub spec fn is_open(steps: [Step]) -> Bool {
  last = steps.last() else return false
  match last.placement {
    :start_line(_) | :hyphenate(_) | :extend_line(_) => true
    :close_line => false
    :leave_open => is_open(steps[..steps.size - 1])
  }
}

pub spec fn lines_of(steps: [Step]) -> [[u8]] {
  last = steps.last() else return []
  lines = lines_of(steps[..steps.size - 1])
  match last.placement {
    :start_line(piece) => lines + [piece.text.bytes]
    :hyphenate(piece) => {
      line = lines.last() else return []
      lines.with_item_at(lines.size - 1, line + "-".bytes) + [piece.text.bytes]
    }
    :extend_line(piece) => {
      line = lines.last() else return []
      lines.with_item_at(lines.size - 1, line + piece.text.bytes)
    }
    :close_line | :leave_open => lines
  }
}

pub spec fn sacrifices_of(step: Step) -> [Sacrifice] {
  step.charges.map(charge => sacrifice_for(charge))
}

// What the caller is told of a charge.
pub spec fn sacrifice_for(charge: Charge) -> Sacrifice {
  change: Change = match charge.change {
    :joined => :joined
    :wrapped => :wrapped
    :split(word) => :split(word.value)
    :abbreviated(used) => :abbreviated(used)
    :dropped => :dropped
  }

  Sacrifice { field: charge.field, change, cost: charge.cost }
}

pub spec fn route_cost(steps: [Step]) -> Int { steps.sum(step => cost_of(sacrifices_of(step))) }

pub spec fn cost_of(sacrifices: [Sacrifice]) -> Int {
  sacrifices.sum(sacrifice => Int(sacrifice.cost))
}

// What layouts are ranked by, apart from their lines. `kept` counts the characters in the words.
pub spec data Score {
  cost: Int,
  drops: Int,
  abbreviations: Int,
  kept: Int,
  splits: Int,
  wraps: Int,
}

pub spec fn score_of(steps: [Step]) -> Score {
  Score {
    cost: route_cost(steps),
    drops: steps.sum(step => step.charges.count(made => made.change is :dropped)),
    abbreviations: steps.sum(step => step.charges.count(made => made.change is :abbreviated(_))),
    kept: steps.sum(step => step.kept),
    splits: steps.sum(step => step.charges.count(made => made.change is :split(_))),
    wraps: steps.sum(step => step.charges.count(made => made.change is :wrapped)),
  }
}

pub spec fn Score.is_as_good_as(self, other: Score) -> Bool {
  (@cost, @drops, @abbreviations, -@kept, @splits, @wraps)
    <= (other.cost, other.drops, other.abbreviations, -other.kept, other.splits, other.wraps)
}

// Of two layouts with the same score, the one with fewer lines is better.
pub spec fn is_as_good(steps: [Step], other: [Step]) -> Bool {
  score_of(steps).is_as_good_as(score_of(other))
    and (score_of(steps) != score_of(other) or widths_of(steps).size <= widths_of(other).size)
}

// Whether these are just the fields that aren't optional, and don't fit when their turn comes.
pub spec fn is_left_over(fields: [Field], is_named: [Bool], room: Room) -> Bool {
  is_named.size == fields.size and every at, field in fields {
    is_named[at]
      == (field.importance is not :optional(_)
        and not has_layout(contenders(fields, is_named, at), room))
  }
}

// The field at that index, and those that got room before its turn. The others are blank.
pub spec fn contenders(fields: [Field], is_named: [Bool], at: Int) -> [Field] {
  require is_named.size == fields.size, 0 <= at < fields.size

  range_list(0, fields.size).map(other => {
    got_room = turn_of(fields, other) < turn_of(fields, at) and not is_named[other]
    if other == at or got_room { fields[other] } else { blanked(fields[other]) }
  })
}

pub spec fn turn_of(fields: [Field], at: Int) -> Int {
  require 0 <= at < fields.size

  match fields[at].importance {
    :protected => at
    :required => fields.size + at
    :optional(_) => 2 * fields.size + at
  }
}

pub spec fn without(fields: [Field], is_named: [Bool]) -> [Field] {
  require is_named.size == fields.size

  range_list(0, fields.size).map(at => if is_named[at] { blanked(fields[at]) } else { fields[at] })
}

pub spec fn blanked(field: Field) -> Field { Field { ..field, text: "" } }

pub spec fn names_of(fields: [Field], is_named: [Bool]) -> [Text] {
  require is_named.size == fields.size

  field = fields.last() else return []
  last = fields.size - 1
  names_of(fields[..last], is_named[..last]) + if is_named[last] { [field.name] } else { [] }
}

pub spec fn is_valid(field: Field) -> Bool {
  not has_problem(field, :blank_abbreviation) and not has_problem(field, :control_character)
}

pub spec fn has_problem(field: Field, problem: Problem) -> Bool {
  match problem {
    :blank_abbreviation => any used in field.abbreviations {
      is_blank(used.long) or is_blank(used.short)
    }
    :control_character => has_stray_control(field.text)
      or field.importance is :protected and not is_blank(field.text) and has_control(field.text)
      or field.join is some(join) and has_control(join.separator)
      or any used in field.abbreviations { has_stray_control(used.short) }
  }
}

pub spec fn has_control(text: [u8]) -> Bool {
  any code in utf8_chars(text) { is_control(code) }
}

// Leaves out the tabs and line endings that become spaces.
pub spec fn has_stray_control(text: [u8]) -> Bool {
  any code in utf8_chars(text) { is_stray(code) }
}

pub spec fn is_stray(code: Int) -> Bool { is_control(code) and not is_white_space(code) }

// Unicode's controls, its line and paragraph separators, and the characters that start or end an
// embedding, an override or an isolate, which set the direction of the text after them.
spec fn is_control(code: Int) -> Bool {
  code < 32 or code is 127..=159 | 0x2028 | 0x2029 | 0x202a..=0x202e | 0x2066..=0x2069
}

// A fact about Unicode's rules for characters, which is tested and not proved.
pub spec fn joining_never_widens() -> Bool {
  opaque
  every left: Text {
    every right: Text {
      every whole: Text {
        if whole == left + right {
          unicode.grapheme_count(whole)
            <= unicode.grapheme_count(left) + unicode.grapheme_count(right)
        }
      }
    }
  }
}
