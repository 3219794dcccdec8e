// Finds the least damaging route through a graph that fits a room.
//
// It visits the nodes in order, and keeps a frontier for each: the drafts that reach it, without
// those that another matches or beats in both space and damage. So a frontier has at most one draft
// for each amount of space, however many routes there are.

import ../fieldfit { Room }
import ./graph { Damage, Move, Node, Space }

// A route as far as some node. `arrival` is the index of its last move among that node's arrivals,
// and `previous` is the index of the draft that it extends, in the frontier where that move starts.
data Draft { space: Space, damage: Damage, arrival: Size, previous: Size }

// The best draft is first.
type Frontier = List<Draft>

// Returns none if no route fits.
pub fn cheapest_route(nodes: [Node], room: Room) -> List<Move>? {
  frontiers = explore(nodes, room)
  if frontiers[nodes.size - 1].is_empty() { return none }
  trace_back(nodes, frontiers)
}

fn explore(nodes: [Node], room: Room) -> List<Frontier> {
  var frontiers: List<Frontier> = [[empty_draft(room)]]
  for at in 1..nodes.size {
    frontier = pruned(extended(frontiers, nodes[at].arrivals, room))
    frontiers.push(frontier)
  }

  frontiers
}

fn empty_draft(room: Room) -> Draft {
  Draft { space: Space.at_start(room), damage: Damage {}, arrival: 0, previous: 0 }
}

fn extended(frontiers: [Frontier], arrivals: [Move], room: Room) -> List<Draft> {
  var drafts = List<Draft>()
  for arrival, move in arrivals {
    damage = move.damage()
    for previous, draft in frontiers[move.from] {
      space = draft.space.after(move.placement, room) else continue
      drafts.push(Draft { space, damage: draft.damage.plus(damage), arrival, previous })
    }
  }

  drafts
}

// Taken in order of damage, a draft is only worth keeping for its space. So it's enough to compare
// it with the few roomiest so far, and not with the whole frontier.
fn pruned(drafts: [Draft]) -> Frontier {
  ranked = drafts.sorted_by(draft => draft.rank())
  var frontier = List<Draft>(), roomiest = List<Draft>()
  for draft in ranked {
    if roomiest.any(kept => kept.space.is_at_least(draft.space)) { continue }
    roomiest.retain(kept => not draft.space.is_at_least(kept.space))
    roomiest.push(draft)
    frontier.push(draft)
  }

  frontier
}

// Lower is better. The counts come before the space so that nothing is given up without need, even
// if it's free.
fn Draft.rank(self) -> (Int, Int, Int, Int, Int, Int) {
  Damage { cost, drops, abbreviations, wraps } = @damage
  (cost, drops, abbreviations, wraps, -@space.lines, -@space.characters)
}

// Returns the route of the best draft at the last node.
fn trace_back(nodes: [Node], frontiers: [Frontier]) -> List<Move> {
  var backwards = List<Move>(), at = nodes.size - 1, index = 0
  while at > 0 {
    draft = frontiers[at][index]
    move = nodes[at].arrivals[draft.arrival]
    backwards.push(move)
    at = move.from
    index = draft.previous
  }

  backwards.reversed()
}
