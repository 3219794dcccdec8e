// What a field's words are: how its text is read, tidied and put in capitals.

part of rules

pub spec fn words_of(field: Field) -> [[u8]] { words_in(as_read(field, field.text)) }

pub spec fn printed_words(field: Field) -> [[u8]] {
  words_of(field).map(word => cased(field, word))
}

// A field that may be split doesn't see the soft hyphens in its text or its abbreviations.
pub spec fn as_read(field: Field, text: [u8]) -> [u8] {
  if may_split(field) { text.replace("\u{ad}", "") } else { text }
}

// What's between the text's white space, without the words that would be blank as a field.
pub spec fn words_in(text: [u8]) -> [[u8]] {
  decreases text.size

  code = first_code(text) else return []
  if is_white_space(code) { return words_in(after_first(text)) }
  word = text[..word_size(text)]
  (if is_blank(word) { [] } else { [word] }) + words_in(text[word.size..])
}

// The bytes in the word that starts the text. No-break spaces are part of it only if more of it
// comes after them.
pub spec fn word_size(text: [u8]) -> Int {
  decreases text.size
  claim 0 <= result <= text.size
  claim if first_code(text) is some(code) and not is_white_space(code) { result > 0 }

  code = first_code(text) else return 0
  if is_white_space(code) and code is not 0xa0 | 0x2007 | 0x202f { return 0 }
  rest = word_size(after_first(text))
  if is_white_space(code) and rest == 0 { 0 } else { utf8_width(text[0]) + rest }
}

// For each of the text's words, the bytes from its start to the end of the text.
pub spec fn tails_in(text: [u8]) -> [Int] {
  decreases text.size
  claim result.size == words_in(text).size and every tail in result { tail > 0 }

  code = first_code(text) else return []
  if is_white_space(code) { return tails_in(after_first(text)) }
  word = text[..word_size(text)]
  (if is_blank(word) { [] } else { [text.size] }) + tails_in(text[word.size..])
}

pub spec fn prints_capitals(field: Field) -> Bool {
  field.importance is not :protected and field.in_capitals
}

pub spec fn cased(field: Field, text: [u8]) -> [u8] {
  if prints_capitals(field) { capitals_of(text) } else { text }
}

pub spec fn capitals_of(text: [u8]) -> [u8] {
  opaque

  unicode.utf8_of_chars(capital_codes(utf8_chars(text)))
}

// Unicode's full upper case, which takes no notice of the language.
pub spec fn capital_codes(codes: [Int]) -> [Int] { forms.apply_mapping(:upper, codes) }

pub spec fn is_blank(text: [u8]) -> Bool {
  every code in utf8_chars(text) { is_blank_code(code) }
}

// White space, and the default ignorable characters that aren't refused as controls.
pub spec fn is_blank_code(code: Int) -> Bool {
  is_white_space(code) or unicode.is_default_ignorable_spec(code) and not is_control(code)
}

// Unicode's White_Space property.
pub spec fn is_white_space(code: Int) -> Bool {
  code is 9..=13 | 32 | 0x85 | 0xa0 | 0x1680 | 0x2000..=0x200a
    or code is 0x2028 | 0x2029 | 0x202f | 0x205f | 0x3000
}

pub spec fn first_code(text: [u8]) -> Int? {
  if text.size > 0 and utf8_whole(text, 0) { utf8_point(text, 0) } else { none }
}

pub spec fn after_first(text: [u8]) -> [u8] {
  require first_code(text) is not none

  text[utf8_width(text[0])..]
}
