// Turns fields into the graph of all that their caller allows.

import ../fieldfit { Cost, Field }
import ./graph { Charge, Move, Node, Span, Placement, SharedChange, Step, leads_to }
import ./numerals { starts_with_numeral }
import ./rules { Wording, arranges, places, prints, prints_term }
import ./spacing
import ./splitting { Seam }
import ./wording { Link, reads }

part choices_proofs

pub fn graph_of(fields: [Field]) -> List<Node> {
  claim result.size > 0
  claim every route: List<Step> {
    leads_to(result, route, result.size - 1) == arranges(fields, route)
  }

  var nodes: List<Node> = [Node { arrivals: [] }]
  for at, field in fields {
    invariant every route: List<Step> {
      leads_to(nodes, route, nodes.size - 1) == arranges(fields[..at], route)
    }

    spec before = nodes
    add_field(edit nodes, field)
    prove every route: List<Step> {
      leads_to(nodes, route, nodes.size - 1) == arranges(fields[..=at], route)
    } by {
      passes_field_start(before, nodes, route, nodes.size - 1)
    }
  }

  nodes
}

// The field starts at what was the last node, and ends at the new last one.
fn add_field(edit nodes: List<Node>, field: Field) {
  require nodes.size > 0
  claim is_added(old nodes, nodes)
  claim every route: List<Step> {
    walks(nodes, route, old nodes.size - 1, nodes.size - 1) == places(field, route)
  }

  spec before = nodes
  start = nodes.size - 1
  if spacing.is_blank(field.text) {
    nodes.push(Node { arrivals: [Move { from: start, step: Step { placement: absence(field) } }] })
    return
  }

  points = wording.wordings(field)
  spec all = points
  for at, links in take points {
    invariant before.is_prefix_of(nodes) and nodes.size == before.size + at
    invariant every done in 0..at {
      prints_links(field, all[done], start, nodes[start + 1 + done].arrivals)
    }

    nodes.push(Node { arrivals: link_moves(field, links, start) })
  }

  spec printed = nodes
  prove is_added(before, printed)
  prove every route: List<Step> {
    walks(printed, route, start, printed.size - 1) == is_read(field, all, route, all.size)
  } by {
    walks_are_readings(field, all, printed, start, route, all.size)
  }

  if field.importance is :optional(cost) {
    drop = Step { placement: absence(field), charges: [charge(field, :dropped, cost)] }
    spec shortcut = drop
    nodes[nodes.size - 1].arrivals.push(Move { from: start, step: drop })
    prove every route: List<Step> {
      walks(nodes, route, start, nodes.size - 1)
        == (route == [shortcut] or walks(printed, route, start, nodes.size - 1))
    } by {
      shortcut_adds_one_walk(printed, nodes, start, shortcut, route, nodes.size - 1)
    }
  }
}

// A field that can't join the line before it closes that line even when it isn't printed. Otherwise
// a region, which may follow its city, could end up on the street's line.
fn absence(field: Field) -> Placement {
  if field.join is none { :close_line } else { :leave_open }
}

fn link_moves(field: Field, take links: List<Link>, start: Size) -> List<Move> {
  claim prints_links(field, old links, start, result)

  var moves = List<Move>()
  moves.reserve(2 * links.size)
  for link in take links {
    from = start + link.from
    steps = link_steps(field, link)
    spec earlier = moves
    spec added = steps
    for done, step in take steps {
      invariant earlier.is_prefix_of(moves) and moves.size == earlier.size + done
      invariant every n in earlier.size..moves.size {
        moves[n].from == from and moves[n].step == added[n - earlier.size]
      }

      moves.push(Move { from, step })
    }
  }

  moves
}

fn link_steps(field: Field, take link: Link) -> List<Step> {
  claim every step: Step {
    result.has(step) == prints_term(field, (old link).term(), old link.from == 0, step)
  }

  span = Span(link.piece.text)
  if link.piece.seam is some(seam) { return later_piece_steps(field, span, seam) }
  kept = span.width
  var steps = if link.from == 0 {
    first_word_steps(field, span)
  } else {
    later_word_steps(field, span)
  }

  for edit step in steps {
    step.kept = kept
    if link.piece.abbreviation is some(used) {
      step.charges.push(charge(field, :abbreviated(used), used.cost))
    }
  }

  steps
}

fn first_word_steps(field: Field, take span: Span) -> List<Step> {
  join = field.join else return [Step { placement: :start_line(span) }]
  charges: List<Charge> = if join.cost > 0 { [charge(field, :joined, join.cost)] } else { [] }

  // A missing field mustn't run two numbers together. Only the search knows what came before.
  if join.separator.is_empty() and starts_with_numeral(span.text) {
    touching = Step { placement: :extend_line(span), condition: :not_at_gap, charges }
    apart = Step { placement: :extend_line(span.led_by(" ")), condition: :at_gap, charges }
    return [Step { placement: :start_line(span) }, touching, apart]
  }

  same_line = Step { placement: :extend_line(span.led_by(join.separator)), charges }
  [Step { placement: :start_line(span) }, same_line]
}

fn later_word_steps(field: Field, take span: Span) -> List<Step> {
  same_line = Step { placement: :extend_line(span.led_by(" ")) }
  cost = field.wrap_cost else return [same_line]
  wrap = charge(field, :wrapped, cost)
  [Step { placement: :start_line(span), charges: [wrap] }, same_line]
}

fn later_piece_steps(field: Field, take span: Span, seam: Seam) -> List<Step> {
  kept = span.width
  same_line = Step { placement: :extend_line(span), kept }
  cost = field.split_cost else return [same_line]
  split = charge(field, :split(seam.word), cost)
  placement: Placement = if seam.adds_hyphen { :hyphenate(span) } else { :start_line(span) }
  [Step { placement, charges: [split], kept }, same_line]
}

fn charge(field: Field, take change: SharedChange, cost: Cost) -> Charge {
  Charge { field: field.name, change, cost }
}
