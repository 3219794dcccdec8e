// Where a word may be split.

part of rules

// A place where the word may be split.
pub spec data Seam { word: List<u8>, adds_hyphen: Bool = false }

pub spec fn may_split(field: Field) -> Bool {
  field.importance is not :protected
    and field.wrap_cost is not none
    and field.split_cost is not none
}

// The field's word at that index as it's printed, cut at each place where it may be split.
pub spec fn pieces_of(field: Field, index: Int) -> [Term] {
  require 0 <= index < words_of(field).size

  word = printed_words(field)[index]
  if not may_split(field) { return [Term { text: word }] }
  pieces_before(word, word_marks(field, index), word.size)
}

// The field's marks, from the first byte of its word at that index.
pub spec fn word_marks(field: Field, index: Int) -> [Bool] {
  require 0 <= index < words_of(field).size

  text = as_read(field, field.text)
  proof casing.keeps_words(field, text)
  marks_of(cased(field, field.text)).last_items(tails_in(cased(field, text))[index])
}

// For each byte that's left without the soft hyphens, whether it starts the text or follows one.
pub spec fn marks_of(text: [u8]) -> [Bool] {
  text.text_parts("\u{ad}").flat_map(part => range_list(0, part.size).map(at => at == 0))
}

// The marks begin with that of the word's first byte.
pub spec fn pieces_before(word: [u8], marks: [Bool], end: Int) -> [Term] {
  require 0 <= end <= word.size
  decreases end
  claim result.is_empty() == (end == 0)

  if end == 0 { return [] }
  start = piece_start(word, marks, end)
  pieces_before(word, marks, start)
    + [Term { text: word[start..end], seam: seam_at(word, marks, start) }]
}

// The last seam before `end`, or else the word's start.
pub spec fn piece_start(word: [u8], marks: [Bool], end: Int) -> Int {
  require end > 0
  decreases end
  claim 0 <= result < end and (result == 0 or seam_at(word, marks, result) is not none)

  at = end - 1
  if at == 0 or seam_at(word, marks, at) is not none { at } else { piece_start(word, marks, at) }
}

// The places where a word may be split. Each is between two characters, as a reader sees them.
pub spec fn seam_at(word: [u8], marks: [Bool], at: Int) -> Seam? {
  opaque

  claim if result is some(seam) { 0 < at < word.size and seam.word == word }

  if not (is_text(word) and 0 < at < word.size) { return none }
  if character_start(word, at) != at { return none }
  previous = character_start(word, at - 1)
  before = base_at(word, at - 1)
  after = base_at(word, at)
  if is_numeral(before) and is_numeral(after) { return none }
  is_hyphen = word[previous..at] == "-".bytes or word[previous..at] == "\u{2010}".bytes
  if is_hyphen and is_letter(base_at(word, previous - 1)) and is_letter(after) {
    return Seam { word }
  }

  if is_chinese_or_japanese(before) and (is_chinese_or_japanese(after) or is_digit(after)) {
    return if never_starts_a_line(after) { none } else { Seam { word } }
  }

  is_marked = marks.get(at) is some(true)
  if is_marked and is_letter(before) and is_letter(after) {
    Seam { word, adds_hyphen: true }
  } else {
    none
  }
}

// Unicode counts the Hangul fillers as letters, but they're blank.
pub spec fn is_letter(base: Char?) -> Bool {
  char = base else return false
  unicode.is_letter(char) and not is_blank_code(Int(char)) or is_chinese_or_japanese(base)
}

pub spec fn is_digit(base: Char?) -> Bool { base is some(char) and unicode.is_digit(char) }

pub spec fn is_chinese_or_japanese(base: Char?) -> Bool {
  char = base else return false
  if unicode.is_digit(char) { return false }
  unicode.script(char) is :han or Int(char) is 0x3041..=0x3096 | 0x30a1..=0x30fa | 0x30fc
}

// The long vowel mark, the repeat mark and the small kana. Katakana are 0x60 after their hiragana.
pub spec fn never_starts_a_line(base: Char?) -> Bool {
  char = base else return false
  hiragana = if Int(char) >= 0x30a1 { Int(char) - 0x60 } else { Int(char) }
  Int(char) is 0x30fc | 0x3005
    or hiragana is 0x3041 | 0x3043 | 0x3045 | 0x3047 | 0x3049 | 0x3063
    or hiragana is 0x3083 | 0x3085 | 0x3087 | 0x308e | 0x3095 | 0x3096
}
