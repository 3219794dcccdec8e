// Finds the least damaging route through a graph that fits a room.
//
// It visits the nodes in order, and keeps a frontier for each: the drafts that reach it, without
// those that another matches or beats in both space and damage. So a frontier has at most one draft
// for each amount of space, however many routes there are.

import ../fieldfit { Room }
import ./graph { Damage, Move, Node, Space }

// A route as far as some node. `arrival` is the index of its last move among that node's arrivals,
// and `previous` is the index of the draft that it extends, in the frontier where that move starts.
data Draft { space: Space, damage: Damage, arrival: Size, previous: Size }

type Frontier = List<Draft>

// Returns none if no route fits.
pub fn cheapest_route(nodes: [Node], room: Room) -> List<Move>? {
  frontiers = explore(nodes, room)
  best = try find_best(frontiers[nodes.size - 1])
  trace_back(nodes, frontiers, best)
}

fn explore(nodes: [Node], room: Room) -> List<Frontier> {
  var frontiers: List<Frontier> = [[empty_draft(room)]]
  for at in 1..nodes.size {
    frontier = next_frontier(frontiers, nodes[at].arrivals, room)
    frontiers.push(frontier)
  }

  frontiers
}

fn empty_draft(room: Room) -> Draft {
  Draft { space: Space.at_start(room), damage: Damage {}, arrival: 0, previous: 0 }
}

fn next_frontier(frontiers: [Frontier], arrivals: [Move], room: Room) -> Frontier {
  var frontier = List<Draft>()
  for arrival, move in arrivals {
    damage = move.damage()
    for previous, draft in frontiers[move.from] {
      space = draft.space.after(move.placement, room) else continue
      offer(edit frontier, Draft { space, damage: draft.damage.plus(damage), arrival, previous })
    }
  }

  frontier
}

fn offer(edit frontier: Frontier, draft: Draft) {
  if frontier.any(kept => kept.dominates(draft)) { return }
  frontier.retain(kept => not draft.dominates(kept))
  frontier.push(draft)
}

fn Draft.dominates(self, other: Draft) -> Bool {
  @space.is_at_least(other.space) and @damage.is_at_most(other.damage)
}

// Returns the index of the least damaged draft, and of those, the one that uses the fewest lines.
fn find_best(frontier: [Draft]) -> Size? {
  if frontier.is_empty() { return none }
  var best: Size = 0
  for at, draft in frontier {
    if draft.ends_better_than(frontier[best]) { best = at }
  }

  best
}

fn Draft.ends_better_than(self, other: Draft) -> Bool {
  if @damage == other.damage {
    @space.lines > other.space.lines
  } else {
    @damage.is_at_most(other.damage)
  }
}

fn trace_back(nodes: [Node], frontiers: [Frontier], last: Size) -> List<Move> {
  var backwards = List<Move>(), at = nodes.size - 1, index = last
  while at > 0 {
    draft = frontiers[at][index]
    move = nodes[at].arrivals[draft.arrival]
    backwards.push(move)
    at = move.from
    index = draft.previous
  }

  backwards.reversed()
}
