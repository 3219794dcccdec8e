// Numerals, and the gaps where a missing field could run two of them together.

part of rules

// A decimal digit, or the Han for 0 to 10, 100, 1,000 or 10,000.
pub spec fn is_numeral(base: Char?) -> Bool {
  char = base else return false
  unicode.is_digit(char)
    or Int(char) is 0x3007 | 0x4e00 | 0x4e8c | 0x4e09 | 0x56db | 0x4e94 | 0x516d
    or Int(char) is 0x4e03 | 0x516b | 0x4e5d | 0x5341 | 0x767e | 0x5343 | 0x4e07
}

pub spec fn starts_with_numeral(text: [u8]) -> Bool {
  opaque

  is_text(text) and is_numeral(first_char(text))
}

pub spec fn ends_with_numeral(text: Str) -> Bool {
  opaque

  starts_with_numeral(text[unicode.grapheme_start(text, text.size - 1)..])
}

// Whether a numeral and then the text are one character.
pub spec fn is_accents(text: [u8]) -> Bool {
  opaque

  characters_in("0".bytes + text) == 1
}

// Whether a numeral ends the open line, and a field has been left out since it was printed.
pub spec fn is_at_gap(steps: [Step]) -> Bool {
  steps.last() is some(last) and last.placement is :leave_open and is_after_numeral(steps)
}

pub spec fn is_after_numeral(steps: [Step]) -> Bool {
  last = steps.last() else return false
  was_after_numeral = is_after_numeral(steps[..steps.size - 1])
  match last.placement {
    :start_line(span) | :hyphenate(span) => ends_with_numeral(span.text)
    :extend_line(span) => ends_with_numeral(span.text)
      or was_after_numeral and span.width == 1 and is_accents(span.text)
    :close_line => false
    :leave_open => was_after_numeral
  }
}

// What a join prints before its first word, or none if it has no step with that condition. A
// numeral that joins by an empty separator has one step for a gap, and one for anywhere else. Any
// other join has a single step.
spec fn separator_for(join: Join, word: [u8], condition: Condition) -> [u8]? {
  if join.separator.is_empty() and starts_with_numeral(word) {
    match condition {
      :at_gap => " ".bytes
      :not_at_gap => "".bytes
      :always => none
    }
  } else {
    if condition is :always { join.separator.bytes } else { none }
  }
}
