// Works out which fields to name when no layout fits.

import ../fieldfit { Field, Importance, Room }
import ./choices
import ./graph { Charge, Node, Step, cursor_after, leads_to }
import ./harms
import ./rules {
  arranges, blanked, contenders, has_layout, is_blank, is_layout, is_left_over, names_of, places,
  turn_of, without,
}
import ./search

part refusal_proofs

// Blanks every field, and puts back each one that still fits: protected
// fields first and then required ones, each in order. Returns the names of the rest, in order.
pub fn left_over(fields: [Field], room: Room) -> List<Text> {
  claim any is_named: List<Bool> {
    is_left_over(fields, is_named, room)
      and result == names_of(fields, is_named)
      and has_layout(without(fields, is_named), room)
  }

  claim has_layout(fields, room) or result.size > 0
  claim every name in result {
    any field in fields { field.name == name and harms.is_needed(field) }
  }

  // Optional fields stay blank, since keeping one never helps another to fit.
  var trial = fields.map(field => Field { ..field, text: "" })
  var is_named = List.filled(fields.size, false)
  proof blanks_fit(trial, room)
  offer_room(fields, :protected, edit trial, edit is_named, room)
  offer_room(fields, :required, edit trial, edit is_named, room)
  proof optional_fields_can_go(trial, without(fields, is_named), room)

  var names = List<Text>()
  for at, field in fields {
    invariant names == names_of(fields[..at], is_named[..at])
    invariant names.is_empty() == not is_named[..at].has(true)

    if is_named[at] { names.push(field.name) }
  }

  prove if names.is_empty() { without(fields, is_named) == fields }
  names
}

// Gives each field of that importance its turn.
fn offer_room(
  fields: [Field],
  importance: Importance,
  edit trial: List<Field>,
  edit is_named: List<Bool>,
  room: Room,
) {
  proved require importance is :protected | :required
  proved require is_settled(fields, trial, is_named, room, first_turn(fields, importance))
  claim is_settled(fields, trial, is_named, room, first_turn(fields, importance) + fields.size)

  for at, field in fields {
    invariant is_settled(fields, trial, is_named, room, first_turn(fields, importance) + at)

    if field.importance != importance { continue }
    spec named_before = is_named
    spec trial_before = trial
    trial[at].text = field.text
    prove if is_blank(field.text) { has_layout(trial, room) } by {
      optional_fields_can_go(trial_before, trial, room)
    }

    prove trial == contenders(fields, is_named, at)
    if not can_fit(trial, room) {
      trial[at].text = ""
      is_named[at] = true
    }

    prove every other in 0..fields.size {
      if turn_of(fields, other) <= turn_of(fields, at) {
        contenders(fields, is_named, other) == contenders(fields, named_before, other)
      }
    }
  }
}

fn can_fit(fields: [Field], room: Room) -> Bool {
  claim result == has_layout(fields, room)

  // Any route will do, and the search keeps far fewer drafts when all moves score the same.
  var nodes = choices.graph_of(fields)
  spec priced = nodes
  for edit node in nodes {
    for edit move in node.arrivals {
      move.step.charges.clear()
      move.step.kept = 0
    }
  }

  // Only the scores have changed, so each route of either graph has a twin in the other.
  prove have_same_shape(priced, nodes)
  proof costs_are_beside_the_point(priced, nodes, room)
  proof costs_are_beside_the_point(nodes, priced, room)
  proof graph.cursor_is_always_exact(room)
  search.cheapest_route(nodes, room) is not none
}
