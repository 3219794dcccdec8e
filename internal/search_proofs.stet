// Why the search is right: each draft stands for a real route, and each route that fits is matched
// or beaten by a draft.

part of search

spec fn is_explored(nodes: [Node], room: Room, frontiers: [Frontier]) -> Bool {
  frontiers.size == nodes.size
    and nodes.size > 0
    and frontiers[0] == [empty_draft(room)]
    and every at in 1..nodes.size {
      is_frontier(frontiers[..at], nodes[at].arrivals, room, frontiers[at])
    }
}

spec fn is_frontier(earlier: [Frontier], arrivals: [Move], room: Room, drafts: [Draft]) -> Bool {
  opaque
  starts_with_cheapest(drafts)
    and (every draft in drafts { is_extension(earlier, arrivals, room, draft) })
    and every move in arrivals {
      move.from < earlier.size and covers_move(drafts, earlier[move.from], move, room)
    }
}

spec fn starts_with_cheapest(drafts: [Draft]) -> Bool {
  every draft in drafts { drafts[0].damage.cost <= draft.damage.cost }
}

// Whether the draft is what comes of the move and the earlier draft that it names.
spec fn is_extension(earlier: [Frontier], arrivals: [Move], room: Room, draft: Draft) -> Bool {
  move = arrivals.get(draft.arrival) else return false
  frontier = earlier.get(move.from) else return false
  previous = frontier.get(draft.previous) else return false
  previous.space.after(move.step.placement, room) == some(draft.space)
    and draft.damage.cost == previous.damage.cost + cost_of(move.step.sacrifices)
}

spec fn covers(drafts: [Draft], space: Space, cost: Int) -> Bool {
  any draft in drafts { draft.space.is_at_least(space) and draft.damage.cost <= cost }
}

spec fn covers_move(drafts: [Draft], sources: [Draft], move: Move, room: Room) -> Bool {
  every source in sources {
    if source.space.after(move.step.placement, room) is some(space) {
      covers(drafts, space, source.damage.cost + cost_of(move.step.sacrifices))
    }
  }
}

spec fn route_of(nodes: [Node], frontiers: [Frontier], at: Int, index: Int) -> [Step] {
  decreases max(at, 0)

  if not (0 < at < min(nodes.size, frontiers.size)) { return [] }
  draft = frontiers[at].get(index) else return []
  move = nodes[at].arrivals.get(draft.arrival) else return []
  if move.from >= at { return [] }
  route_of(nodes, frontiers, move.from, draft.previous) + [move.step]
}

proof fn draft_has_route(nodes: [Node], room: Room, frontiers: [Frontier], at: Int, index: Int) {
  require is_explored(nodes, room, frontiers), 0 <= at < nodes.size, 0 <= index < frontiers[at].size
  decreases at

  spec route = route_of(nodes, frontiers, at, index)
  spec draft = frontiers[at][index]
  claim leads_to(nodes, route, at)
  claim space_after(route, room) == some(draft.space)
  claim route_cost(route) == draft.damage.cost

  if at > 0 {
    prove is_frontier(frontiers[..at], nodes[at].arrivals, room, frontiers[at])
    draft_has_route(nodes, room, frontiers, nodes[at].arrivals[draft.arrival].from, draft.previous)
  }
}

proof fn no_route_is_missed(
  nodes: [Node],
  room: Room,
  frontiers: [Frontier],
  route: [Step],
  at: Int,
) {
  require is_explored(nodes, room, frontiers), leads_to(nodes, route, at)
  decreases route.size
  claim if space_after(route, room) is some(space) {
    covers(frontiers[at], space, route_cost(route))
  }

  if route.size > 0 {
    no_route_is_missed(
      nodes,
      room,
      frontiers,
      route[..route.size - 1],
      graph.last_move(nodes, route, at).from,
    )
  }
}
