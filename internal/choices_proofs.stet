// Why every route takes the fields in order, and what follows from that.

part of choices

// Whether `after` is `before` with nodes for one more field, whose moves reach no further back than
// the field's start.
spec fn is_added(field: Field, before: [Node], after: [Node]) -> Bool {
  0 < before.size < after.size
    and before.is_prefix_of(after)
    and every at in before.size..after.size {
      every move in after[at].arrivals {
        move.from >= before.size - 1 and allows_step(field, move.step)
      }
    }
}

proof fn follows_one_more(fields: [Field], before: [Node], after: [Node], route: [Step]) {
  require fields.size > 0, is_added(fields[fields.size - 1], before, after)
  require leads_to(after, route, after.size - 1)
  require every cut in 0..route.size {
    if leads_to(before, route[..cut], before.size - 1) {
      follows(fields[..fields.size - 1], route[..cut])
    }
  }

  claim follows(fields, route)

  passes_field_start(fields[fields.size - 1], before, after, route, after.size - 1)
}

proof fn passes_field_start(field: Field, before: [Node], after: [Node], route: [Step], at: Int) {
  require is_added(field, before, after), at >= before.size, leads_to(after, route, at)
  decreases route.size
  claim any cut in 0..route.size {
    leads_to(before, route[..cut], before.size - 1)
      and every step in route[cut..] { allows_step(field, step) }
  }

  spec earlier = route[..route.size - 1]
  spec from = graph.last_move(after, route, at).from
  if from < before.size {
    later_nodes_are_ignored(before, after, earlier, from)
  } else {
    passes_field_start(field, before, after, earlier, from)
  }
}

proof fn later_nodes_are_ignored(before: [Node], after: [Node], route: [Step], at: Int) {
  require before.is_prefix_of(after), at < before.size, leads_to(after, route, at)
  claim leads_to(before, route, at)

  if route.size > 0 {
    later_nodes_are_ignored(
      before,
      after,
      route[..route.size - 1],
      graph.last_move(after, route, at).from,
    )
  }
}

pub proof fn sacrifices_are_allowed(fields: [Field], route: [Step]) {
  require follows(fields, route)
  decreases fields.size
  claim every step in route {
    any field in fields { allows_step(field, step) }
  }

  if fields.size > 0 {
    spec earlier = fields[..fields.size - 1]
    prove every cut in 0..route.size {
      if follows(earlier, route[..cut]) {
        every step in route[..cut] {
          any field in earlier { allows_step(field, step) }
        }
      }
    } by {
      sacrifices_are_allowed(earlier, route[..cut])
    }
  }
}

proof fn no_field_is_skipped(fields: [Field], route: [Step]) {
  require follows(fields, route)
  decreases fields.size
  claim every field in fields {
    any step in route { allows_step(field, step) }
  }

  if fields.size > 0 {
    spec earlier = fields[..fields.size - 1]
    prove every cut in 0..route.size {
      if follows(earlier, route[..cut]) {
        every field in earlier {
          any step in route[..cut] { allows_step(field, step) }
        }
      }
    } by {
      no_field_is_skipped(earlier, route[..cut])
    }
  }
}

pub proof fn protected_fields_are_printed(fields: [Field], route: [Step], room: Room) {
  require follows(fields, route), graph.space_after(route, room) is not none
  claim every field in fields {
    if is_verbatim(field) {
      any line in lines_of(route) { is_within(field.text.bytes, line) }
    }
  } by {
    no_field_is_skipped(fields, route)
    printed_text_stays(route, room, field.text.bytes)
  }
}

proof fn printed_text_stays(route: [Step], room: Room, text: [u8]) {
  require graph.space_after(route, room) is not none, any step in route { prints(step, text) }
  decreases route.size
  claim any line in lines_of(route) { is_within(text, line) }

  spec earlier = route[..route.size - 1]
  spec last = route[route.size - 1]
  spec lines = lines_of(earlier)
  if not prints(last, text) { printed_text_stays(earlier, room, text) }
  if last.placement is :extend_line(piece) {
    graph.lines_are_counted(earlier, room)
    stays_within(text, lines[lines.size - 1], piece.text.bytes)
  }
}

proof fn stays_within(text: [u8], left: [u8], right: [u8]) {
  claim if is_within(text, left) or is_within(text, right) { is_within(text, left + right) }
}
