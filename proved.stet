// Rules about `fit` that its own claims add up to. This file is only here for its proofs.

import ./fieldfit { DoesNotFit, Field, Room, fit }

// Whatever fits a room also fits a larger one, and costs no more there.
pub fn more_room_never_costs_more(fields: [Field], small: Room, large: Room) -> Bool {
  require small.lines <= large.lines, small.width <= large.width
  claim result

  tight = fit(fields, small) catch _ { return true }
  roomy = fit(fields, large) catch _ { return false }
  roomy.cost <= tight.cost
}
