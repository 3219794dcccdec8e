// Rules about `fit` that its own claims add up to. This file is only here for its proofs.

import ./fieldfit { DoesNotFit, Field, Room, fit }
import ./internal/graph { Step, space_after }

// Whatever fits a room also fits a larger one, and costs no more there.
pub fn more_room_never_costs_more(fields: [Field], small: Room, large: Room) -> Bool {
  require small.lines <= large.lines, small.width <= large.width
  claim result

  prove every route: List<Step> {
    if space_after(route, small) is not none { space_after(route, large) is not none }
  } by {
    graph.fits_larger_room(route, small, large)
  }

  tight = fit(fields, small) catch _ { return true }
  roomy = fit(fields, large) catch _ { return false }
  roomy.cost <= tight.cost
}
