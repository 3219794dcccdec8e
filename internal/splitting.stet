// Cuts a field's words at each place where a line may break inside them.

import unicode
import ../fieldfit { Abbreviation, Field }
import ./casing { capitals, cased, prints_capitals }
import ./numerals { starts_with_numeral }
import ./rules { Term, base_at, character_start, pieces_before, tails_in }
import ./spacing { Words, is_blank_character }

const soft_hyphen = "\u{ad}"

// As much of a word as has to stay together, which is all of one that can't be split. Only the
// first word of a short form carries its abbreviation, so that it's paid for once.
pub data Piece { text: Text, abbreviation: Abbreviation? = none, seam: Seam? = none }

// The place between two pieces of a word. The later piece carries it, and all share the word.
pub data Seam { word: Frozen<Text>, adds_hyphen: Bool = false }

pub spec fn Piece.term(self) -> Term {
  Term { text: @text.bytes, abbreviation: @abbreviation, seam: seam_term(@seam) }
}

spec fn seam_term(place: Seam?) -> rules.Seam? {
  seam = try place
  rules.Seam { word: seam.word.value.bytes, adds_hyphen: seam.adds_hyphen }
}

pub spec fn terms_of(pieces: [Piece]) -> [Term] { pieces.map(each => each.term()) }

pub fn may_split(field: Field) -> Bool {
  claim result == rules.may_split(field)

  field.split_cost is not none
    and field.wrap_cost is not none
    and field.importance is not :protected
}

// A field that may be split doesn't see the soft hyphens in its text or its abbreviations. The text
// is lent, and not returned, so that any other field's needn't be copied.
pub inline fn with_text_as_read<Result: Owned>(
  field: Field,
  text: Str,
  use_text: fn(Str) -> Result,
) -> Result {
  if may_split(field) { use_text(without_soft_hyphens(text)) } else { use_text(text) }
}

fn without_soft_hyphens(text: Str) -> Text { text.replace(soft_hyphen, "") }

// The pieces of each of the field's words, as they're printed.
pub fn pieces_by_word(field: Field) -> List<List<Piece>> {
  proved require rules.may_split(field)
  claim result.size == rules.words_of(field).size
  claim every index, pieces in result { terms_of(pieces) == rules.pieces_of(field, index) }

  text = cased(field, without_soft_hyphens(field.text))

  // A capital may not have as many bytes as its letter, so the marks are found among the capitals.
  marks = marks_of(if prints_capitals(field) { capitals(field.text) } else { field.text })
  proof casing.keeps_words(field, rules.as_read(field, field.text))
  var words = Words { rest: text }, pieces = List<List<Piece>>()
  while words.next() is some(word) {
    invariant pieces.size <= rules.words_of(field).size
    invariant words.remaining() == rules.printed_words(field)[pieces.size..]
    invariant tails_in(words.rest) == tails_in(text)[pieces.size..]
    invariant every index, done in pieces { terms_of(done) == rules.pieces_of(field, index) }
    decreases words.remaining().size

    pieces.push(pieces_of(word, marks.last_items(word.size + words.rest.size)))
  }

  pieces
}

// For each byte that's left without the soft hyphens, whether it starts the text or follows one.
fn marks_of(text: Str) -> List<Bool> {
  claim result == rules.marks_of(text)

  text.split_text(soft_hyphen).flat_map(part => List.filled_by(part.size, at => at == 0))
}

// The marks begin with that of the word's first byte.
fn pieces_of(word: Str, marks: [Bool]) -> List<Piece> {
  proved require word.size > 0
  claim terms_of(result) == pieces_before(word, marks, word.size)

  whole = Frozen.of(Text(word))
  var pieces = List<Piece>(), start: Size = 0, seam: Seam? = none

  // Each character is read once, going forward, since one can be any number of bytes long.
  var earlier: Size = 0, previous: Size = 0, end = character_end(word, 0)
  for at in 1..word.size {
    invariant previous == character_start(word, at - 1)
    invariant earlier == character_start(word, previous - 1)
    invariant end == previous + unicode.first_grapheme_size(word[previous..])
    invariant start == rules.piece_start(word, marks, at)
    invariant seam_term(seam) == rules.seam_at(word, marks, start)
    invariant terms_of(pieces) == pieces_before(word, marks, start)

    if at != end { continue }
    if seam_at(whole, marks, earlier, previous, at) is some(next) {
      pieces.push(Piece { text: word[start..at], seam: replace(edit seam, next) })
      start = at
    }

    earlier = previous
    previous = at
    end = character_end(word, at)
  }

  pieces.push(Piece { text: word[start..], seam })
  pieces
}

fn character_end(word: Str, start: Size) -> Size {
  claim result == start + unicode.first_grapheme_size(word[start..])

  start + unicode.first_graphemes(word[start..], 1).size
}

// Given where three characters in a row start, returns none unless the word may be split before the
// last. If it's only the word's second character, both of the others are 0.
fn seam_at(word: Frozen<Text>, marks: [Bool], earlier: Size, previous: Size, at: Size) -> Seam? {
  require 0 < at < word.size
  proved require at == character_start(word, at)
    and previous == character_start(word, at - 1)
    and earlier == character_start(word, previous - 1)
  claim seam_term(result) == rules.seam_at(word, marks, at)

  if starts_with_numeral(word[at..]) and starts_with_numeral(word[previous..]) { return none }
  after = first_kind(word[at..])
  before = first_kind(word[previous..])
  prove base_at(word, at) is some(char) and is_kind_of(after, char)
  prove base_at(word, at - 1) is some(char) and is_kind_of(before, char)
  is_after_hyphen = word[previous..at] is "-" | "\u{2010}"
    and previous > 0
    and first_kind(word[earlier..]).is_letter
  if is_after_hyphen and after.is_letter { return Seam { word } }
  if before.is_spaceless and (after.is_spaceless or after is :digit) {
    return if after is :clinging { none } else { Seam { word } }
  }

  if marks[at] and before.is_letter and after.is_letter {
    Seam { word, adds_hyphen: true }
  } else {
    none
  }
}

// Chinese and Japanese letters are spaceless. Those that cling can't be parted from the one before.
table Kind  | is_letter: Bool | is_spaceless: Bool {
  spaceless | true            | true
  clinging  | true            | true
  letter    | true            | false
  digit     | false           | false
  other     | false           | false
}

// A character as a reader sees it goes by its first code point, so a letter includes its accents.
fn first_kind(text: Str) -> Kind {
  claim text.char_list().first() is some(char) and is_kind_of(result, char)

  var rest = text
  kind_of(rest.next_char() else never)
}

spec fn is_kind_of(kind: Kind, char: Char) -> Bool {
  kind.is_letter == rules.is_letter(char)
    and kind.is_spaceless == rules.is_chinese_or_japanese(char)
    and (kind is :clinging) == rules.never_starts_a_line(char)
    and (kind is :digit) == rules.is_digit(char)
}

fn kind_of(char: Char) -> Kind {
  claim is_kind_of(result, char)

  proof no_digit_is_a_letter(char)
  match char {
    'ー' | '々' => :clinging
    'ぁ' | 'ぃ' | 'ぅ' | 'ぇ' | 'ぉ' | 'っ' | 'ゃ' | 'ゅ' | 'ょ' | 'ゎ' | 'ゕ' | 'ゖ' => :clinging
    'ァ' | 'ィ' | 'ゥ' | 'ェ' | 'ォ' | 'ッ' | 'ャ' | 'ュ' | 'ョ' | 'ヮ' | 'ヵ' | 'ヶ' => :clinging
    '\u{3041}'..='\u{3096}' | '\u{30a1}'..='\u{30fa}' => :spaceless
    _ if unicode.is_digit(char) => :digit
    _ if unicode.script(char) is :han => :spaceless
    _ if unicode.is_letter(char) and not is_blank_character(char) => :letter
    else => :other
  }
}

proof fn no_digit_is_a_letter(char: Char) {
  claim not (unicode.is_digit(char) and unicode.is_letter(char))
  claim if Int(char) is 0x3005 | 0x3041..=0x30fc { not unicode.is_digit(char) }
}
