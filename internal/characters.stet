// Lemmas that follow a text's characters into its words.

import ./rules { has_control, has_stray_control }

// Splitting a text into words takes out the control characters that are white space, and no others.
pub proof fn words_keep_stray_controls(text: [u8]) {
  require is_utf8(text)
  decreases text.size
  claim every word in text.word_list() { is_utf8(word) }
  claim has_stray_control(text) == any word in text.word_list() { has_control(word) }

  spec start = text.word_start(0)
  prove start == 0 or text[start - 1] < 128
  utf8_chars_cut(text, start)
  spaces_are_not_stray(text[..start])
  if start < text.size {
    spec end = text.word_end(start + 1)
    utf8_chars_cut(text[start..], end - start)
    prove text[start..][..end - start] == text[start..end]
      and text[start..][end - start..] == text[end..]
    word_has_no_space(text[start..end])
    words_keep_stray_controls(text[end..])
    prove text.word_list() == [text[start..end]] + text[end..].word_list()
    prove has_stray_control(text)
      == (has_control(text[start..end]) or has_stray_control(text[end..]))
  }
}

proof fn spaces_are_not_stray(text: [u8]) {
  require every byte in text { byte is ' ' | '\t' | '\n' | '\r' | 12 }
  decreases text.size
  claim not has_stray_control(text)

  if text.size > 0 { spaces_are_not_stray(text[1..]) }
}

proof fn word_has_no_space(word: [u8]) {
  require every byte in word { byte is not ' ' | '\t' | '\n' | '\r' | 12 }
  decreases word.size
  claim every code in utf8_chars(word) { code is not ' ' | '\t' | '\n' | '\r' | 12 }

  if word.size > 0 and utf8_whole(word, 0) { word_has_no_space(word[utf8_width(word[0])..]) }
}

pub proof fn wordless_text_is_blank(text: [u8]) {
  decreases text.size
  claim if text.word_list().is_empty() {
    every code in utf8_chars(text) { is_blank_char(code) }
  }

  if text.size > 0 { wordless_text_is_blank(text[1..]) }
}
