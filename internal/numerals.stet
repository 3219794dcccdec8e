// Finds the characters that numbers are written in, which mustn't be parted or run together.

import unicode
import ./rules

pub fn starts_with_numeral(text: Str) -> Bool {
  claim result == rules.starts_with_numeral(text)

  var rest = text
  char = rest.next_char() else return false
  if unicode.is_digit(char) { return true }

  // 〇 has the lowest code of the Han numerals, so most alphabets needn't be compared with each.
  if char < '〇' { return false }
  char is '〇' | '一' | '二' | '三' | '四' | '五' | '六' | '七' | '八' | '九'
    or char is '十' | '百' | '千' | '万'
}

pub fn ends_with_numeral(text: Str) -> Bool {
  claim result == rules.ends_with_numeral(text)

  // This settles most words without looking for their last character. No byte from 'A' to 'z' is a
  // digit, and after another printable ASCII byte it's a whole character, and not the end of one.
  if text.bytes.last_items(2) is [' '..='~', 'A'..='z'] { return false }
  starts_with_numeral(text[unicode.grapheme_start(text, text.size - 1)..])
}

// Whether all of the text would become part of a numeral that came before it.
pub fn is_accents(text: Str) -> Bool {
  claim result == rules.is_accents(text)

  unicode.grapheme_count("0" + text) == 1
}
