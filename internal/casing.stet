// Puts a field's text in capitals, if its caller asked for that.

import unicode
import unicode/forms
import ../fieldfit { Field }
import ./rules {
  after_first, capital_codes, capitals_of, first_code, has_stray_control, is_blank, is_blank_code,
  is_stray, is_white_space, word_size, words_in,
}
import ./word_lemmas

part casing_proofs

pub fn prints_capitals(field: Field) -> Bool {
  claim result == rules.prints_capitals(field)

  field.in_capitals and field.importance is not :protected
}

// The text in the case that the field prints it in.
pub fn cased(field: Field, take text: Text) -> Text {
  claim result == rules.cased(field, old text)

  if prints_capitals(field) { capitals(text) } else { text }
}

pub fn capitals(text: Str) -> Text {
  claim result == capitals_of(text)

  proof forms.mapping_matches_utf8(:upper, text)
  proof unicode.utf8_round_trips_text(unicode.upper(text))
  unicode.upper(text)
}
