// Fits ordered fields, such as the parts of an address, into a few short lines at the least cost.

pub module

import ./internal/choices
import ./internal/graph
import ./internal/search

// The space on a label. The width counts characters as a reader sees them, so a letter with its
// accents is one.
pub data Room { lines: Count, width: Count }

pub type Count = Int where it >= 0

// How much a change hurts, on a scale of the caller's choosing.
pub type Cost = u32

pub data Field {
  // What sacrifices and refusals call this field.
  name: Text,
  // A blank text takes no room and costs nothing.
  text: Text,
  importance: Importance = :required,
  // Lets it share a line with the field before it. With none, it always starts a line.
  join: Join? = none,
  // The cost of each line break between its words, or none to keep it on one line.
  wrap_cost: Cost? = 1,
}

// A protected field is printed exactly as given, on one line, whatever its other settings say. A
// required one may be changed, and an optional one may also be dropped whole, at its cost.
pub type Importance = protected | required | optional(Cost)

// The separator goes before the field, and only if it does share a line. When a field is left out,
// the next may take its place only if both have a Join.
pub data Join { separator: Text = " ", cost: Cost = 0 }

// The sacrifices are in the order of the text, and `cost` is their total. A free join isn't listed.
pub data Layout { lines: List<Text>, sacrifices: List<Sacrifice>, cost: Int }

pub data Sacrifice { field: Text, change: Change, cost: Cost }

pub type Change = joined | wrapped | dropped

pub data DoesNotFit {}

// Returns the least costly layout of the fields that fits the room.
pub fn fit(fields: [Field], room: Room) -> Layout fails DoesNotFit {
  route = search.cheapest_route(choices.graph_of(fields), room) else fail DoesNotFit {}
  graph.layout_of(route)
}
