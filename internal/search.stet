// Finds the least damaging route through a graph that fits a room.
//
// It visits the nodes in order, and keeps a frontier for each: the drafts that reach it, without
// those that another can stand in for with no more damage. That takes at least as much space, and a
// line whose ending allows the same steps. So a frontier has at most one draft for each cursor,
// however many routes there are.

import ../fieldfit { Room }
import ./graph { Cursor, Damage, Move, Node, Space, Step, cursor_after, is_solution, leads_to }
import ./rules { Score, is_as_good, score_of }

part search_proofs

// A route as far as some node. `arrival` is the index of its last move among that node's arrivals,
// and `previous` is the index of the draft that it extends, in the frontier where that move starts.
data Draft { cursor: Cursor, damage: Damage, arrival: Size, previous: Size }

// The best draft is first.
type Frontier = List<Draft>

// What two drafts are compared by, besides their damage. Telling endings apart can more than double
// the drafts that are kept, so that's only done in a graph where some step depends on one.
type Comparison = by_space | by_space_and_ending

fn comparison_for(nodes: [Node]) -> Comparison {
  claim result == needed_comparison(nodes)

  has_conditions = nodes.any(node => node.arrivals.any(move => move.step.condition is not :always))
  if has_conditions { :by_space_and_ending } else { :by_space }
}

// Whether whatever can follow the second cursor can also follow the first.
fn Comparison.can_stand_in(self, first: Cursor, second: Cursor) -> Bool {
  (first.ending == second.ending or self is :by_space) and first.space.is_at_least(second.space)
}

// Returns none if no route fits.
pub fn cheapest_route(nodes: [Node], room: Room) -> List<Step>? {
  claim if result is some(route) { is_solution(nodes, route, room) }
  claim every other: List<Step> {
    if is_solution(nodes, other, room) { result is some(route) and is_as_good(route, other) }
  }

  frontiers = explore(nodes, room)
  spec last = frontiers[nodes.size - 1]
  prove every other: List<Step> {
    if is_solution(nodes, other, room) {
      cursor_after(other, room) is some(cursor)
        and last.size > 0
        and last[0].is_as_good_as(cursor.space, score_of(other))
    }
  } by {
    no_route_is_missed(nodes, room, frontiers, other, nodes.size - 1)
  }

  prove every route: List<Step> {
    if cursor_after(route, room) is some(cursor) {
      cursor.space.lines == room.lines - rules.widths_of(route).size
    }
  } by {
    graph.cursor_is_exact(route, room)
  }

  if frontiers[nodes.size - 1].is_empty() { return none }
  proof draft_has_route(nodes, room, frontiers, nodes.size - 1, 0)
  trace_back(nodes, frontiers)
}

fn explore(nodes: [Node], room: Room) -> List<Frontier> {
  require nodes.size > 0
  claim is_explored(nodes, room, result)

  comparison = comparison_for(nodes)
  var frontiers: List<Frontier> = [[empty_draft(room)]]
  frontiers.reserve(nodes.size)
  for at in 1..nodes.size {
    frontier = next_frontier(frontiers, nodes[at].arrivals, room, comparison)
    frontiers.push(frontier)
  }

  frontiers
}

fn empty_draft(room: Room) -> Draft {
  Draft { cursor: Cursor.at_start(room), damage: Damage {}, arrival: 0, previous: 0 }
}

fn next_frontier(
  frontiers: [Frontier],
  arrivals: [Move],
  room: Room,
  comparison: Comparison,
) -> Frontier {
  claim is_frontier(frontiers, arrivals, room, comparison, result)

  pruned(extended(frontiers, arrivals, room), comparison)
}

fn extended(frontiers: [Frontier], arrivals: [Move], room: Room) -> List<Draft> {
  claim every draft in result { is_extension(frontiers, arrivals, room, draft) }
  claim tries_moves(result, frontiers, arrivals, room)

  var drafts = List<Draft>()
  drafts.reserve(arrivals.sum(move => frontiers[move.from].size))
  for arrival, move in arrivals {
    // Each draft comes of a real move.
    invariant every made in drafts { is_extension(frontiers, arrivals, room, made) }

    // Each earlier move has been tried from every draft.
    invariant tries_moves(drafts, frontiers, arrivals[..arrival], room)

    spec before = drafts
    damage = move.step.damage()
    for previous, draft in frontiers[move.from] {
      invariant every made in drafts { is_extension(frontiers, arrivals, room, made) }

      // No draft of an earlier move is lost.
      invariant before.is_prefix_of(drafts)
      invariant tries_move(drafts, frontiers[move.from][..previous], move, room)

      cursor = draft.cursor.after(move.step, room) else continue
      next = Draft { cursor, damage: draft.damage.plus(damage), arrival, previous }

      // A new line leaves many drafts with the same cursor, and those needn't all be sorted.
      if drafts.last() is some(last) and last.makes_needless(next) { continue }
      drafts.push(next)
    }

    // Without this the proof takes a search so long that a caller's release may not find it.
    proof moves_stay_tried(before, drafts, frontiers, arrivals[..arrival], room)
  }

  drafts
}

// Taken in order of damage, a draft is only worth keeping for its cursor. So it's enough to compare
// it with the few roomiest so far, and not with the whole frontier.
fn pruned(take drafts: List<Draft>, comparison: Comparison) -> Frontier {
  claim every kept in result { (old drafts).has(kept) }
  claim every draft in old drafts {
    covers(result, draft.cursor, draft.damage.score(), comparison)
  }

  claim starts_with_best(result)

  if drafts.size <= 1 { return drafts }
  var ranked = drafts
  ranked.sort_by(draft => draft.rank())

  var frontier = List<Draft>(), roomiest = List<Cursor>()
  for at, draft in ranked {
    invariant every kept in frontier { ranked[..at].has(kept) }
    invariant every cursor in roomiest {
      any kept in frontier { kept.cursor == cursor }
    }

    invariant every done in ranked[..at] {
      covers(frontier, done.cursor, done.damage.score(), comparison)
    }

    invariant starts_with_best(frontier)

    if roomiest.any(cursor => comparison.can_stand_in(cursor, draft.cursor)) { continue }
    roomiest.retain(cursor => not comparison.can_stand_in(draft.cursor, cursor))
    roomiest.push(draft.cursor)
    frontier.push(draft)
  }

  frontier
}

fn Draft.makes_needless(self, other: Draft) -> Bool {
  claim if result {
    @cursor == other.cursor and @damage.score().is_as_good_as(other.damage.score())
  }

  @cursor == other.cursor and @rank() <= other.rank()
}

// Lower is better. The counts come before the space so that, at the same cost, nothing is given up
// just to leave more room.
fn Draft.rank(self) -> (Int, Int, Int, Int, Int, Int, Int, Int) {
  Damage { cost, drops, abbreviations, kept, splits, wraps } = @damage
  (lines, characters) = (@cursor.space.lines, @cursor.space.characters)
  (cost, drops, abbreviations, -kept, splits, wraps, -lines, -characters)
}

// Returns the route of the best draft at the last node.
fn trace_back(nodes: [Node], frontiers: [Frontier]) -> List<Step> {
  proved require every at in 1..nodes.size {
    every move in nodes[at].arrivals { move.from < at }
  }

  claim result == route_of(nodes, frontiers, nodes.size - 1, 0)

  var backwards = List<Step>(), at = nodes.size - 1, index = 0
  backwards.reserve(nodes.size)
  while at > 0 {
    invariant route_of(nodes, frontiers, nodes.size - 1, 0)
      == route_of(nodes, frontiers, at, index) + backwards.reversed()
    decreases at

    draft = frontiers[at][index]
    move = nodes[at].arrivals[draft.arrival]
    backwards.push(move.step)
    at = move.from
    index = draft.previous
  }

  backwards.reverse()
  backwards
}
