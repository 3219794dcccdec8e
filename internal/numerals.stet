// Finds the characters that numbers are written in, which mustn't be parted or run together.

import unicode
import ./rules

pub fn starts_with_numeral(text: Str) -> Bool {
  claim result == rules.is_numeral(text.char_list().first())

  var rest = text
  char = rest.next_char() else return false
  unicode.is_digit(char)
    or char is '〇' | '一' | '二' | '三' | '四' | '五' | '六' | '七' | '八' | '九'
    or char is '十' | '百' | '千' | '万'
}
