// Why the fields that are named are the ones that the rules leave over, and why the rest fit.

part of refusal

spec fn first_turn(fields: [Field], importance: Importance) -> Int {
  if importance is :protected { 0 } else { fields.size }
}

// Whether each field before that turn has been named or put back, and the trial still fits.
spec fn is_settled(
  fields: [Field],
  trial: [Field],
  is_named: [Bool],
  room: Room,
  turn: Int,
) -> Bool {
  trial.size == fields.size
    and is_named.size == fields.size
    and has_layout(trial, room)
    and every at, field in fields {
      has_had_turn = turn_of(fields, at) < turn
      is_named[at] == (has_had_turn and not has_layout(contenders(fields, is_named, at), room))
        and (not is_named[at] or harms.is_needed(field))
        and trial[at] == if has_had_turn and not is_named[at] { field } else { blanked(field) }
    }
}

// Whether the steps do the same on the label, whatever they cost.
spec fn do_the_same(first: Step, second: Step) -> Bool {
  first.placement == second.placement and first.condition == second.condition
}

spec fn are_alike(first: [Step], second: [Step]) -> Bool {
  first.size == second.size and every at, step in first { do_the_same(step, second[at]) }
}

proof fn alike_routes_leave_same_cursor(first: [Step], second: [Step], room: Room) {
  require are_alike(first, second)
  decreases first.size
  claim cursor_after(first, room) == cursor_after(second, room)

  if first.size > 0 {
    alike_routes_leave_same_cursor(first[..first.size - 1], second[..first.size - 1], room)
  }
}

spec fn have_same_shape(first: [Node], second: [Node]) -> Bool {
  first.size == second.size and every at, node in first {
    node.arrivals.size == second[at].arrivals.size and every n, move in node.arrivals {
      move.from == second[at].arrivals[n].from
        and do_the_same(move.step, second[at].arrivals[n].step)
    }
  }
}

// The route that takes the same moves through the second graph.
spec fn twin_route(first: [Node], second: [Node], route: [Step], at: Int) -> [Step] {
  require have_same_shape(first, second), leads_to(first, route, at)
  decreases route.size
  claim are_alike(route, result) and leads_to(second, result, at)

  if route.is_empty() { return [] }
  move = graph.last_move(first, route, at)
  index = first[at].arrivals.find(move) else never
  twin_route(first, second, route[..route.size - 1], move.from) + [second[at].arrivals[index].step]
}

proof fn costs_are_beside_the_point(first: [Node], second: [Node], room: Room) {
  require have_same_shape(first, second)
  claim every route: List<Step> {
    if graph.is_solution(first, route, room) {
      any twin: List<Step> { graph.is_solution(second, twin, room) }
    }
  } by {
    spec twin = twin_route(first, second, route, first.size - 1)
    alike_routes_leave_same_cursor(route, twin, room)

    // The twin is the route that the claim says there is.
    prove graph.is_solution(second, twin, room)
  }
}

// The step that leaves out a field that's blank or optional.
spec fn omission(field: Field) -> Step {
  claim if is_blank(field.text) or field.importance is :optional(_) { places(field, [result]) }

  placement: graph.Placement = if field.join is none { :close_line } else { :leave_open }
  if not is_blank(field.text) and field.importance is :optional(cost) {
    return Step { placement, charges: [Charge { field: field.name, change: :dropped, cost }] }
  }

  Step { placement }
}

proof fn blanks_fit(fields: [Field], room: Room) {
  require fields.size <= 1 << 48, every field in fields { is_blank(field.text) }
  claim has_layout(fields, room)

  spec steps = fields.map(field => omission(field))
  omissions_fit(fields, steps, room)
  graph.cursor_is_exact(steps, room)
}

proof fn omissions_fit(fields: [Field], steps: [Step], room: Room) {
  require steps.size == fields.size,
    every at, field in fields { is_blank(field.text) and steps[at] == omission(field) }
  decreases fields.size
  claim arranges(fields, steps) and cursor_after(steps, room) is not none

  if fields.size > 0 {
    spec cut = fields.size - 1
    omissions_fit(fields[..cut], steps[..cut], room)
  }
}

// Whether `more` is `fewer`, apart from text in some blank fields that can still be left out.
spec fn adds_nothing_needed(fewer: [Field], more: [Field]) -> Bool {
  fewer.size == more.size and every at, field in more {
    fewer[at] == field
      or fewer[at] == blanked(field) and (is_blank(field.text) or field.importance is :optional(_))
  }
}

// The same layout, with what was added left out.
spec fn with_omissions(fewer: [Field], more: [Field], steps: [Step]) -> [Step] {
  require adds_nothing_needed(fewer, more), arranges(fewer, steps)
  decreases more.size
  claim are_alike(steps, result) and arranges(more, result)

  field = more.last() else return []
  last = more.size - 1
  cut = rules.last_cut(fewer, steps)
  earlier = with_omissions(fewer[..last], more[..last], steps[..cut])
  own = if fewer[last] == field { steps[cut..] } else { [omission(field)] }
  prove are_alike(steps[cut..], own) and places(field, own)
  prove (earlier + own)[..cut] == earlier and (earlier + own)[cut..] == own
  earlier + own
}

proof fn optional_fields_can_go(fewer: [Field], more: [Field], room: Room) {
  require adds_nothing_needed(fewer, more), has_layout(fewer, room)
  claim has_layout(more, room)

  prove every steps: List<Step> {
    if is_layout(fewer, steps, room) { has_layout(more, room) }
  } by {
    spec twin = with_omissions(fewer, more, steps)
    alike_routes_leave_same_cursor(steps, twin, room)
    graph.cursor_is_exact(steps, room)
    graph.cursor_is_exact(twin, room)
  }
}
