// What some steps give up, and which of two layouts is better.

part of rules

pub spec fn sacrifices_of(step: Step) -> [Sacrifice] {
  step.charges.map(charge => sacrifice_for(charge))
}

// What the caller is told of a charge.
pub spec fn sacrifice_for(charge: Charge) -> Sacrifice {
  change: Change = match charge.change {
    :joined => :joined
    :wrapped => :wrapped
    :split(word) => :split(word.value)
    :abbreviated(used) => :abbreviated(used)
    :dropped => :dropped
  }

  Sacrifice { field: charge.field, change, cost: charge.cost }
}

pub spec fn route_cost(steps: [Step]) -> Int { steps.sum(step => cost_of(sacrifices_of(step))) }

pub spec fn cost_of(sacrifices: [Sacrifice]) -> Int {
  sacrifices.sum(sacrifice => Int(sacrifice.cost))
}

// What layouts are ranked by, apart from their lines. `kept` counts the characters in the words.
pub spec data Score {
  cost: Int,
  drops: Int,
  abbreviations: Int,
  kept: Int,
  splits: Int,
  wraps: Int,
}

pub spec fn score_of(steps: [Step]) -> Score {
  Score {
    cost: route_cost(steps),
    drops: steps.sum(step => step.charges.count(made => made.change is :dropped)),
    abbreviations: steps.sum(step => step.charges.count(made => made.change is :abbreviated(_))),
    kept: steps.sum(step => step.kept),
    splits: steps.sum(step => step.charges.count(made => made.change is :split(_))),
    wraps: steps.sum(step => step.charges.count(made => made.change is :wrapped)),
  }
}

pub spec fn Score.is_as_good_as(self, other: Score) -> Bool {
  (@cost, @drops, @abbreviations, -@kept, @splits, @wraps)
    <= (other.cost, other.drops, other.abbreviations, -other.kept, other.splits, other.wraps)
}

// Of two layouts with the same score, the one with fewer lines is better.
pub spec fn is_as_good(steps: [Step], other: [Step]) -> Bool {
  score_of(steps).is_as_good_as(score_of(other))
    and (score_of(steps) != score_of(other) or widths_of(steps).size <= widths_of(other).size)
}
