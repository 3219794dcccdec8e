// Which fields are invalid in any room.

part of rules

pub spec fn is_valid(field: Field) -> Bool {
  not has_problem(field, :blank_abbreviation) and not has_problem(field, :control_character)
}

pub spec fn has_problem(field: Field, problem: Problem) -> Bool {
  match problem {
    :blank_abbreviation => any used in field.abbreviations {
      is_blank(used.long) or is_blank(used.short)
    }
    :control_character => has_stray_control(field.text)
      or field.importance is :protected and not is_blank(field.text) and has_control(field.text)
      or field.join is some(join) and has_control(join.separator)
      or any used in field.abbreviations { has_stray_control(used.short) }
  }
}

pub spec fn has_control(text: [u8]) -> Bool {
  any code in utf8_chars(text) { is_control(code) }
}

// Leaves out the tabs and line endings that become spaces.
pub spec fn has_stray_control(text: [u8]) -> Bool {
  any code in utf8_chars(text) { is_stray(code) }
}

pub spec fn is_stray(code: Int) -> Bool { is_control(code) and not is_white_space(code) }

// Unicode's controls, its line and paragraph separators, and the characters that start or end an
// embedding, an override or an isolate, which set the direction of the text after them.
spec fn is_control(code: Int) -> Bool {
  code < 32 or code is 127..=159 | 0x2028 | 0x2029 | 0x202a..=0x202e | 0x2066..=0x2069
}
