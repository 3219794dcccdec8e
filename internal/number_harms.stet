// Why a missing field never runs two numbers together.

part of harms

// Only a separator that itself starts with a numeral can put one straight after another.
pub proof fn numbers_stay_apart(fields: [Field], steps: [Step], room: Room, left: Int, right: Int) {
  require rules.is_layout(fields, steps, room), every field in fields { has_plain_separator(field) }
  require 0 <= left, left + 1 < right < steps.size
  require every between in left + 1..right { steps[between].placement is :nothing }
  claim not (leaves_numeral(steps[left]) and adds_numeral(steps[right]))
}

spec fn has_plain_separator(field: Field) -> Bool {
  not (field.join is some(join) and starts_with_numeral(join.separator))
}

// Whether the last character that it prints is a numeral.
spec fn leaves_numeral(step: Step) -> Bool {
  step.placement is :start_line(piece) | :hyphenate(piece) | :extend_line(piece)
    and starts_with_numeral(piece.text[unicode.grapheme_start(piece.text, piece.text.size - 1)..])
}

// Whether it puts a numeral straight after what's on the line.
spec fn adds_numeral(step: Step) -> Bool {
  step.placement is :extend_line(piece) and starts_with_numeral(piece.text)
}
