// Works out which fields to name when no layout fits.

import ../fieldfit { Field, Importance, Room }
import ./choices
import ./search

// Blanks every field, and puts back each one that still fits: protected
// fields first and then required ones, each in order. Returns the names of the rest, in order.
pub fn left_over(fields: [Field], room: Room) -> List<Text> {
  // Optional fields stay blank, since keeping one never helps another to fit.
  var trial = fields.map(field => Field { ..field, text: "" })
  for importance in [Importance.protected, Importance.required] {
    for at, field in fields {
      if field.importance != importance { continue }
      trial[at].text = field.text
      if not can_fit(trial, room) { trial[at].text = "" }
    }
  }

  var names = List<Text>()
  for at, field in fields {
    if field.importance is not :optional(_) and trial[at].text != field.text {
      names.push(field.name)
    }
  }

  names
}

fn can_fit(fields: [Field], room: Room) -> Bool {
  // Any route will do, and the search keeps far fewer drafts when all moves are free.
  var nodes = choices.graph_of(fields)
  for edit node in nodes {
    for edit move in node.arrivals { move.step.sacrifices.clear() }
  }

  search.cheapest_route(nodes, room) is not none
}
