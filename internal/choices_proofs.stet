// Why the graph's routes are all of the ways to arrange the fields, and no others.

part of choices

// Whether `after` is `before` with nodes for one more field, whose moves reach no further back than
// the field's start.
spec fn is_added(before: [Node], after: [Node]) -> Bool {
  0 < before.size < after.size
    and before.is_prefix_of(after)
    and every at in before.size..after.size {
      every move in after[at].arrivals { move.from >= before.size - 1 }
    }
}

// Whether the route goes from one node to another.
spec fn walks(nodes: [Node], route: [Step], start: Int, at: Int) -> Bool {
  last = route.last() else return at == start
  0 <= start < at < nodes.size and any move in nodes[at].arrivals {
    move.from < at and move.step == last and walks(nodes, route[..route.size - 1], start, move.from)
  }
}

// Whether the moves are all of the ways to print one of the links, and no others.
spec fn prints_links(field: Field, links: [Link], start: Int, moves: [Move]) -> Bool {
  (every move in moves {
    any link in links {
      move.from == start + link.from and prints_term(field, link.term(), link.from == 0, move.step)
    }
  })
    and every link in links {
      every step: Step {
        if prints_term(field, link.term(), link.from == 0, step) {
          any move in moves { move.from == start + link.from and move.step == step }
        }
      }
    }
}

// Whether the route prints the links along a path to that point.
spec fn is_read(field: Field, points: [List<Link>], route: [Step], point: Int) -> Bool {
  any wording: Wording {
    reads(points, wording.terms, point) and prints(field, wording.terms, route)
  }
}

proof fn walks_are_readings(
  field: Field,
  points: [List<Link>],
  nodes: [Node],
  start: Int,
  route: [Step],
  point: Int,
) {
  require start >= 0, nodes.size == start + 1 + points.size, 0 <= point <= points.size
  require every at, links in points {
    prints_links(field, links, start, nodes[start + 1 + at].arrivals)
  }

  decreases route.size
  claim walks(nodes, route, start, start + point) == is_read(field, points, route, point)

  if route.size > 0 {
    spec earlier = route[..route.size - 1]
    prove every from in 0..point {
      walks(nodes, earlier, start, start + from) == is_read(field, points, earlier, from)
    } by {
      walks_are_readings(field, points, nodes, start, earlier, from)
    }

    one_more_step(field, points, route, point)
  }
}

proof fn one_more_step(field: Field, points: [List<Link>], route: [Step], point: Int) {
  require route.size > 0, 0 <= point <= points.size

  spec earlier = route[..route.size - 1]
  spec last = route[route.size - 1]
  claim is_read(field, points, route, point)
    == (point > 0 and any link in points[point - 1] {
      link.from < point
        and prints_term(field, link.term(), link.from == 0, last)
        and is_read(field, points, earlier, link.from)
    })

  prove every wording: Wording {
    if reads(points, wording.terms, point) and prints(field, wording.terms, route) {
      any link in points[point - 1] {
        link.from < point
          and prints_term(field, link.term(), link.from == 0, last)
          and is_read(field, points, earlier, link.from)
      }
    }
  } by {
    spec shorter = Wording { terms: wording.terms[..earlier.size] }
    prove prints(field, shorter.terms, earlier)
  }

  if point > 0 {
    prove every link in points[point - 1] {
      every wording: Wording {
        if link.from < point
            and prints_term(field, link.term(), link.from == 0, last)
            and reads(points, wording.terms, link.from)
            and prints(field, wording.terms, earlier) {
          is_read(field, points, route, point)
        }
      }
    } by {
      spec longer = Wording { terms: wording.terms + [link.term()] }
      prove longer.terms[..earlier.size] == wording.terms
      prove reads(points, longer.terms, point) and prints(field, longer.terms, route)
    }
  }
}

proof fn shortcut_adds_one_walk(
  before: [Node],
  after: [Node],
  start: Size,
  step: Step,
  route: [Step],
  at: Int,
) {
  spec end = before.size - 1

  require start < end, after.size == before.size, every n in 0..end { after[n] == before[n] }
  require after[end].arrivals == before[end].arrivals + [Move { from: start, step }]
  decreases route.size

  claim walks(after, route, start, at)
    == (at == end and route == [step] or walks(before, route, start, at))

  if route.size > 0 {
    spec earlier = route[..route.size - 1]
    prove every from in 0..end {
      walks(after, earlier, start, from) == walks(before, earlier, start, from)
    } by {
      shortcut_adds_one_walk(before, after, start, step, earlier, from)
    }
  }
}

// Whether the route gets to the last of the earlier nodes at `cut`, and goes on from there.
spec fn crosses(before: [Node], after: [Node], route: [Step], at: Int, cut: Int) -> Bool {
  0 <= cut <= route.size
    and leads_to(before, route[..cut], before.size - 1)
    and walks(after, route[cut..], before.size - 1, at)
}

proof fn passes_field_start(before: [Node], after: [Node], route: [Step], at: Int) {
  require is_added(before, after), before.size - 1 <= at < after.size
  decreases route.size
  claim leads_to(after, route, at)
    == any cut in 0..=route.size { crosses(before, after, route, at, cut) }

  if at < before.size {
    later_nodes_are_ignored(before, after, route, at)
  } else if route.size > 0 {
    spec earlier = route[..route.size - 1]
    prove every from in before.size - 1..at {
      leads_to(after, earlier, from)
        == any cut in 0..=earlier.size { crosses(before, after, earlier, from, cut) }
    } by {
      passes_field_start(before, after, earlier, from)
    }
  }
}

proof fn later_nodes_are_ignored(before: [Node], after: [Node], route: [Step], at: Int) {
  require before.is_prefix_of(after), at < before.size
  decreases route.size
  claim leads_to(after, route, at) == leads_to(before, route, at)

  if route.size > 0 {
    spec earlier = route[..route.size - 1]
    prove every from in 0..at {
      leads_to(after, earlier, from) == leads_to(before, earlier, from)
    } by {
      later_nodes_are_ignored(before, after, earlier, from)
    }
  }
}
