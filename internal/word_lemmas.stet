// Lemmas about how a text is cut into words, which the proofs of the code and of the harms share.

import ./rules { after_first, first_code, is_blank, is_white_space, tails_in, word_size, words_in }

pub proof fn only_blank_text_has_no_words(text: [u8]) {
  require is_utf8(text)
  decreases text.size
  claim words_in(text).is_empty() == is_blank(text)

  if text.size > 0 { only_blank_text_has_no_words(text[first_cut(text)..]) }
}

pub proof fn words_are_parts(text: [u8]) {
  decreases text.size
  claim every word in words_in(text) { word.size > 0 and not word.has(' ') and text.contains(word) }

  if first_code(text) is some(code) {
    spec cut = if is_white_space(code) { utf8_width(text[0]) } else { word_size(text) }
    words_are_parts(text[cut..])
    word_has_no_space(text)
  }
}

// Where the text's first word ends, or its first character if that's white space.
pub spec fn first_cut(text: [u8]) -> Int {
  opaque

  require is_utf8(text), text.size > 0
  claim 0 < result <= text.size and is_utf8(text[..result]) and is_utf8(text[result..])
  claim utf8_chars(text) == utf8_chars(text[..result]) + utf8_chars(text[result..])
  claim words_in(text)
    == (if is_blank(text[..result]) { [] } else { [text[..result]] }) + words_in(text[result..])
  claim tails_in(text)
    == (if is_blank(text[..result]) { [] } else { [text.size] }) + tails_in(text[result..])
  claim is_blank(text[..result]) or result == word_size(text)

  proof utf8_rest(text)
  proof word_ends_between_characters(text)

  cut = if is_white_space(utf8_point(text, 0)) { utf8_width(text[0]) } else { word_size(text) }
  proof utf8_chars_cut(text, cut)
  cut
}

pub proof fn word_ends_between_characters(text: [u8]) {
  require is_utf8(text)
  decreases text.size
  claim text.is_boundary(word_size(text))

  if text.size > 0 { word_ends_between_characters(after_first(text)) }
}

proof fn word_has_no_space(text: [u8]) {
  decreases text.size
  claim every at in 0..word_size(text) { text[at] != ' ' }

  if word_size(text) > 0 { word_has_no_space(after_first(text)) }
}
