// Why a protected field's whole text is on one line.

part of harms

pub proof fn protected_fields_are_printed(fields: [Field], route: [Step], room: Room) {
  require arranges(fields, route), graph.cursor_after(route, room) is not none
  claim every field in fields {
    if is_verbatim(field) {
      any line in lines_of(route) { is_within(field.text.bytes, line) }
    }
  } by {
    no_field_is_skipped(fields, route)
    printed_text_stays(route, room, field.text.bytes)
  }
}

spec fn is_verbatim(field: Field) -> Bool {
  field.importance is :protected and not is_blank(field.text)
}

spec fn shows(step: Step, text: [u8]) -> Bool {
  match step.placement {
    :start_line(span) | :hyphenate(span) | :extend_line(span) =>
      appears_at(span.text.bytes, text, span.text.size - text.size)
    :close_line | :leave_open => false
  }
}

proof fn no_field_is_skipped(fields: [Field], route: [Step]) {
  require arranges(fields, route)
  decreases fields.size
  claim every field in fields {
    any step in route { allows_step(field, step) }
  }

  if fields.size > 0 {
    spec cut = last_cut(fields, route)
    no_field_is_skipped(fields[..fields.size - 1], route[..cut])
    placing_is_allowed(fields[fields.size - 1], route[cut..])
  }
}

proof fn printed_text_stays(route: [Step], room: Room, text: [u8]) {
  require graph.cursor_after(route, room) is not none, any step in route { shows(step, text) }
  decreases route.size
  claim any line in lines_of(route) { is_within(text, line) }

  spec earlier = route[..route.size - 1]
  spec last = route[route.size - 1]
  spec lines = lines_of(earlier)
  if not shows(last, text) { printed_text_stays(earlier, room, text) }
  if last.placement is :extend_line(span) {
    graph.lines_are_counted(earlier, room)
    stays_within(text, lines[lines.size - 1], span.text.bytes)
  }

  if last.placement is :hyphenate(_) { graph.lines_are_counted(earlier, room) }
}

proof fn stays_within(text: [u8], left: [u8], right: [u8]) {
  claim if is_within(text, left) or is_within(text, right) { is_within(text, left + right) }
}
