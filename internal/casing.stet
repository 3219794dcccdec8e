// Puts a field's text in capitals, if its caller asked for that.

import unicode
import ../fieldfit { Field }

pub fn prints_capitals(field: Field) -> Bool {
  field.in_capitals and field.importance is not :protected
}

// The text in the case that the field prints it in.
pub fn cased(field: Field, take text: Text) -> Text {
  if prints_capitals(field) { unicode.upper(text) } else { text }
}
