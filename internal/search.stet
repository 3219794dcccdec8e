// Finds the least damaging route through a graph that fits a room.
//
// It visits the nodes in order, and keeps a frontier for each: the drafts that reach it, without
// those that another matches or beats in both space and damage. So a frontier has at most one draft
// for each amount of space, however many routes there are.

import ../fieldfit { Room }
import ./graph { Damage, Move, Node, Space, Step, is_solution, leads_to, space_after }
import ./rules { Score, is_as_good, score_of }

part search_proofs

// A route as far as some node. `arrival` is the index of its last move among that node's arrivals,
// and `previous` is the index of the draft that it extends, in the frontier where that move starts.
data Draft { space: Space, damage: Damage, arrival: Size, previous: Size }

// The best draft is first.
type Frontier = List<Draft>

// Returns none if no route fits.
pub fn cheapest_route(nodes: [Node], room: Room) -> List<Step>? {
  claim if result is some(route) { is_solution(nodes, route, room) }
  claim every other: List<Step> {
    if is_solution(nodes, other, room) { result is some(route) and is_as_good(route, other) }
  }

  frontiers = explore(nodes, room)
  spec last = frontiers[nodes.size - 1]
  prove every other: List<Step> {
    if is_solution(nodes, other, room) {
      space_after(other, room) is some(space)
        and last.size > 0
        and last[0].is_as_good_as(space, score_of(other))
    }
  } by {
    no_route_is_missed(nodes, room, frontiers, other, nodes.size - 1)
  }

  prove every route: List<Step> {
    if space_after(route, room) is some(space) {
      space.lines == room.lines - rules.widths_of(route).size
    }
  } by {
    graph.space_is_exact(route, room)
  }

  if frontiers[nodes.size - 1].is_empty() { return none }
  proof draft_has_route(nodes, room, frontiers, nodes.size - 1, 0)
  trace_back(nodes, frontiers)
}

fn explore(nodes: [Node], room: Room) -> List<Frontier> {
  require nodes.size > 0
  claim is_explored(nodes, room, result)

  gaps_matter = has_conditions(nodes)
  var frontiers: List<Frontier> = [[empty_draft(room)]]
  frontiers.reserve(nodes.size)
  for at in 1..nodes.size {
    frontier = next_frontier(frontiers, nodes[at].arrivals, room, gaps_matter)
    frontiers.push(frontier)
  }

  frontiers
}

// In most graphs no step depends on how a line ends, and then no draft is worth keeping for that.
fn has_conditions(nodes: [Node]) -> Bool {
  claim result == is_conditional(nodes)

  nodes.any(node => node.arrivals.any(move => move.step.condition is not :always))
}

fn empty_draft(room: Room) -> Draft {
  Draft { space: Space.at_start(room), damage: Damage {}, arrival: 0, previous: 0 }
}

fn next_frontier(
  frontiers: [Frontier],
  arrivals: [Move],
  room: Room,
  gaps_matter: Bool,
) -> Frontier {
  claim is_frontier(frontiers, arrivals, room, gaps_matter, result)

  pruned(extended(frontiers, arrivals, room), gaps_matter)
}

fn extended(frontiers: [Frontier], arrivals: [Move], room: Room) -> List<Draft> {
  claim every draft in result { is_extension(frontiers, arrivals, room, draft) }
  claim covers_moves(result, frontiers, arrivals, room, gaps_matter: true)

  var drafts = List<Draft>()
  drafts.reserve(arrivals.sum(move => frontiers[move.from].size))
  for arrival, move in arrivals {
    // Each draft comes of a real move.
    invariant every made in drafts { is_extension(frontiers, arrivals, room, made) }

    // Each earlier move has been tried from every draft.
    invariant covers_moves(drafts, frontiers, arrivals[..arrival], room, gaps_matter: true)

    spec before = drafts
    damage = move.step.damage()
    for previous, draft in frontiers[move.from] {
      invariant every made in drafts { is_extension(frontiers, arrivals, room, made) }

      // No draft of an earlier move is lost.
      invariant before.is_prefix_of(drafts)
      invariant covers_move(drafts, frontiers[move.from][..previous], move, room, gaps_matter: true)

      space = draft.space.after(move.step, room) else continue
      next = Draft { space, damage: draft.damage.plus(damage), arrival, previous }

      // A new line leaves many drafts with the same space, and those needn't all be sorted.
      if drafts.last() is some(last) and last.makes_needless(next) { continue }
      drafts.push(next)
    }

    // Without this the proof takes a search so long that a caller's release may not find it.
    proof moves_stay_covered(before, drafts, frontiers, arrivals[..arrival], room)
  }

  drafts
}

// Taken in order of damage, a draft is only worth keeping for its space. So it's enough to compare
// it with the few roomiest so far, and not with the whole frontier.
fn pruned(take drafts: List<Draft>, gaps_matter: Bool) -> Frontier {
  claim every kept in result { (old drafts).has(kept) }
  claim every draft in old drafts {
    covers(result, draft.space, draft.damage.score(), gaps_matter)
  }

  claim starts_with_best(result)

  if drafts.size <= 1 { return drafts }
  var ranked = drafts
  ranked.sort_by(draft => draft.rank())

  var frontier = List<Draft>(), roomiest = List<Space>()
  for at, draft in ranked {
    invariant every kept in frontier { ranked[..at].has(kept) }
    invariant every space in roomiest {
      any kept in frontier { kept.space == space }
    }

    invariant every done in ranked[..at] {
      covers(frontier, done.space, done.damage.score(), gaps_matter)
    }

    invariant starts_with_best(frontier)

    if roomiest.any(space => space.is_at_least(draft.space, gaps_matter)) { continue }
    roomiest.retain(space => not draft.space.is_at_least(space, gaps_matter))
    roomiest.push(draft.space)
    frontier.push(draft)
  }

  frontier
}

fn Draft.makes_needless(self, other: Draft) -> Bool {
  claim if result {
    @space == other.space and @damage.score().is_as_good_as(other.damage.score())
  }

  @space == other.space and @rank() <= other.rank()
}

// Lower is better. The counts come before the space so that nothing is given up without need, even
// if it's free.
fn Draft.rank(self) -> (Int, Int, Int, Int, Int, Int, Int, Int) {
  Damage { cost, drops, abbreviations, kept, splits, wraps } = @damage
  (cost, drops, abbreviations, -kept, splits, wraps, -@space.lines, -@space.characters)
}

// Returns the route of the best draft at the last node.
fn trace_back(nodes: [Node], frontiers: [Frontier]) -> List<Step> {
  proved require every at in 1..nodes.size {
    every move in nodes[at].arrivals { move.from < at }
  }

  claim result == route_of(nodes, frontiers, nodes.size - 1, 0)

  var backwards = List<Step>(), at = nodes.size - 1, index = 0
  backwards.reserve(nodes.size)
  while at > 0 {
    invariant route_of(nodes, frontiers, nodes.size - 1, 0)
      == route_of(nodes, frontiers, at, index) + backwards.reversed()
    decreases at

    draft = frontiers[at][index]
    move = nodes[at].arrivals[draft.arrival]
    backwards.push(move.step)
    at = move.from
    index = draft.previous
  }

  backwards.reverse()
  backwards
}
