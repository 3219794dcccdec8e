// Why the search is right: each draft stands for a real route, and each route that fits is matched
// or beaten by a draft.

part of search

spec fn is_explored(nodes: [Node], room: Room, frontiers: [Frontier]) -> Bool {
  frontiers.size == nodes.size
    and nodes.size > 0
    and frontiers[0] == [empty_draft(room)]
    and every at in 1..nodes.size {
      is_frontier(
        frontiers[..at],
        nodes[at].arrivals,
        room,
        needed_comparison(nodes),
        frontiers[at],
      )
    }
}

spec fn needed_comparison(nodes: [Node]) -> Comparison {
  opaque

  has_conditions = any node in nodes {
    any move in node.arrivals { move.step.condition is not :always }
  }

  if has_conditions { :by_space_and_ending } else { :by_space }
}

spec fn is_frontier(
  earlier: [Frontier],
  arrivals: [Move],
  room: Room,
  comparison: Comparison,
  drafts: [Draft],
) -> Bool {
  opaque
  starts_with_best(drafts)
    and (every draft in drafts { is_extension(earlier, arrivals, room, draft) })
    and every move in arrivals {
      move.from < earlier.size and covers_move(drafts, earlier[move.from], move, room, comparison)
    }
}

spec fn starts_with_best(drafts: [Draft]) -> Bool {
  every draft in drafts {
    drafts[0].is_as_good_as(draft.cursor.space, draft.damage.score())
  }
}

// Whether it makes as good a layout as a route with that space and score, if both end here.
spec fn Draft.is_as_good_as(self, space: Space, score: Score) -> Bool {
  @damage.score().is_as_good_as(score)
    and (@damage.score() != score or @cursor.space.lines >= space.lines)
}

spec fn Draft.score_after(self, step: Step) -> Score { added(@damage.score(), score_of([step])) }

spec fn added(first: Score, second: Score) -> Score {
  Score {
    cost: first.cost + second.cost,
    drops: first.drops + second.drops,
    abbreviations: first.abbreviations + second.abbreviations,
    kept: first.kept + second.kept,
    splits: first.splits + second.splits,
    wraps: first.wraps + second.wraps,
  }
}

proof fn last_step_adds_its_score(route: [Step]) {
  require route.size > 0
  claim score_of(route)
    == added(score_of(route[..route.size - 1]), score_of([route[route.size - 1]]))
}

// Whether the draft is what comes of the move and the earlier draft that it names.
spec fn is_extension(earlier: [Frontier], arrivals: [Move], room: Room, draft: Draft) -> Bool {
  move = arrivals.get(draft.arrival) else return false
  frontier = earlier.get(move.from) else return false
  previous = frontier.get(draft.previous) else return false
  previous.cursor.after(move.step, room) == some(draft.cursor)
    and draft.damage.score() == previous.score_after(move.step)
}

// Whether a draft can stand in for a route with that cursor and score.
spec fn covers(drafts: [Draft], cursor: Cursor, score: Score, comparison: Comparison) -> Bool {
  any draft in drafts {
    comparison.can_stand_in(draft.cursor, cursor) and draft.damage.score().is_as_good_as(score)
  }
}

spec fn covers_move(
  drafts: [Draft],
  sources: [Draft],
  move: Move,
  room: Room,
  comparison: Comparison,
) -> Bool {
  every source in sources {
    if source.cursor.after(move.step, room) is some(cursor) {
      covers(drafts, cursor, source.score_after(move.step), comparison)
    }
  }
}

// Before the drafts are pruned, one of them has the very cursor that the move leads to.
spec fn tries_move(drafts: [Draft], sources: [Draft], move: Move, room: Room) -> Bool {
  every source in sources {
    if source.cursor.after(move.step, room) is some(cursor) {
      any draft in drafts {
        draft.cursor == cursor and draft.damage.score().is_as_good_as(source.score_after(move.step))
      }
    }
  }
}

spec fn tries_moves(drafts: [Draft], earlier: [Frontier], moves: [Move], room: Room) -> Bool {
  every move in moves {
    move.from < earlier.size and tries_move(drafts, earlier[move.from], move, room)
  }
}

proof fn moves_stay_tried(
  fewer: [Draft],
  more: [Draft],
  earlier: [Frontier],
  moves: [Move],
  room: Room,
) {
  require fewer.is_prefix_of(more), tries_moves(fewer, earlier, moves, room)
  claim tries_moves(more, earlier, moves, room)
}

spec fn route_of(nodes: [Node], frontiers: [Frontier], at: Int, index: Int) -> [Step] {
  decreases max(at, 0)

  if not (0 < at < min(nodes.size, frontiers.size)) { return [] }
  draft = frontiers[at].get(index) else return []
  move = nodes[at].arrivals.get(draft.arrival) else return []
  if move.from >= at { return [] }
  route_of(nodes, frontiers, move.from, draft.previous) + [move.step]
}

proof fn draft_has_route(nodes: [Node], room: Room, frontiers: [Frontier], at: Int, index: Int) {
  require is_explored(nodes, room, frontiers), 0 <= at < nodes.size, 0 <= index < frontiers[at].size
  decreases at

  spec route = route_of(nodes, frontiers, at, index)
  spec draft = frontiers[at][index]
  claim leads_to(nodes, route, at)
  claim cursor_after(route, room) == some(draft.cursor)
  claim score_of(route) == draft.damage.score()

  if at > 0 {
    // This node's drafts were made from those of the earlier nodes.
    prove is_frontier(
      frontiers[..at],
      nodes[at].arrivals,
      room,
      needed_comparison(nodes),
      frontiers[at],
    )

    // So the draft comes of the move and the earlier draft that it names.
    prove is_extension(frontiers[..at], nodes[at].arrivals, room, draft)
    spec move = nodes[at].arrivals[draft.arrival]
    draft_has_route(nodes, room, frontiers, move.from, draft.previous)

    // A caller's release may not find the proof without this.
    prove route[..route.size - 1] == route_of(nodes, frontiers, move.from, draft.previous)
      and route[route.size - 1] == move.step
      and draft.damage.score() == frontiers[move.from][draft.previous].score_after(move.step)
    last_step_adds_its_score(route)
  }
}

proof fn no_route_is_missed(
  nodes: [Node],
  room: Room,
  frontiers: [Frontier],
  route: [Step],
  at: Int,
) {
  require is_explored(nodes, room, frontiers), leads_to(nodes, route, at)
  decreases route.size
  claim if cursor_after(route, room) is some(cursor) {
    covers(frontiers[at], cursor, score_of(route), needed_comparison(nodes))
  }

  if route.size > 0 {
    spec earlier = route[..route.size - 1]
    spec move = graph.last_move(nodes, route, at)
    spec comparison = needed_comparison(nodes)
    last_step_adds_its_score(route)
    no_route_is_missed(nodes, room, frontiers, earlier, move.from)

    // The draft that matches the earlier route was tried with this move.
    prove is_frontier(frontiers[..at], nodes[at].arrivals, room, comparison, frontiers[at])
    prove covers_move(frontiers[at], frontiers[move.from], move, room, comparison)

    // Its line ends as the route's does, or else the move doesn't depend on that.
    prove comparison is :by_space_and_ending or move.step.condition is :always
  }
}
