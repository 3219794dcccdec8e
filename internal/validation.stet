// Finds what's wrong with a field that no room would make acceptable.

import ../fieldfit { Field, Problem }
import ./rules
import ./spacing

pub fn problem_of(field: Field) -> Problem? {
  claim if result is some(problem) {
    rules.has_problem(field, problem)
  } else {
    rules.is_valid(field)
  }

  for abbreviation in field.abbreviations {
    // A blank short form would let a required field vanish.
    if spacing.is_blank(abbreviation.long) or spacing.is_blank(abbreviation.short) {
      return :blank_abbreviation
    }

    if has_control_in_word(abbreviation.short) { return :control_character }
  }

  if field.join is some(join) and has_control(join.separator) { return :control_character }

  // Tabs and line endings between words become spaces, unless the text has to stay as it is.
  is_verbatim = field.importance is :protected and not spacing.is_blank(field.text)
  if is_verbatim and has_control(field.text) { return :control_character }
  if has_control_in_word(field.text) { :control_character } else { none }
}

// Leaves out the control characters that are white space, since those are never part of a word.
fn has_control_in_word(text: Str) -> Bool {
  claim result == rules.has_stray_control(text)

  for char in text.chars {
    if is_control(char) and not char.is_space() { return true }
  }

  false
}

fn has_control(text: Str) -> Bool {
  claim result == rules.has_control(text)

  for char in text.chars {
    if is_control(char) { return true }
  }

  false
}

// A printer may take any of these as a new line or a command, and so overrun the label or draw the
// next field backward.
pub fn is_control(char: Char) -> Bool {
  char is '\u{0}'..='\u{1f}' | '\u{7f}'..='\u{9f}' | '\u{2028}' | '\u{2029}'
    or char is '\u{202a}'..='\u{202e}' | '\u{2066}'..='\u{2069}'
}
