// Turns fields into the graph of all that their caller allows.

import ../fieldfit { Change, Cost, Field, Room, Sacrifice }
import ./graph { Move, Node, Piece, Placement, Step, leads_to, lines_of }
import ./wording { Word }

part choices_proofs

pub fn graph_of(fields: [Field]) -> List<Node> {
  claim every route: List<Step> {
    if leads_to(result, route, result.size - 1) { follows(fields, route) }
  }

  var nodes: List<Node> = [Node { arrivals: [] }]
  for at, field in fields {
    spec before = nodes
    add_field(edit nodes, field)
    prove every route: List<Step> {
      if leads_to(nodes, route, nodes.size - 1) { follows(fields[..=at], route) }
    } by {
      follows_one_more(fields[..=at], before, nodes, route)
    }
  }

  nodes
}

// The field starts at what was the last node, and ends at the new last one.
fn add_field(edit nodes: List<Node>, field: Field) {
  require nodes.size > 0
  claim is_added(field, old nodes, nodes)

  start = nodes.size - 1
  if field.text.is_blank() {
    nodes.push(Node { arrivals: [Move { from: start, step: Step { placement: absence(field) } }] })
    return
  }

  for words in wording.wordings(field) {
    invariant every node in nodes[start + 1..] {
      every move in node.arrivals { move.from >= start and allows_step(field, move.step) }
    }

    var arrivals = List<Move>()
    for word in words {
      for step in take word_steps(field, word) {
        arrivals.push(Move { from: start + word.from, step })
      }
    }

    nodes.push(Node { arrivals })
  }

  if field.importance is :optional(cost) {
    drop = sacrifice(field, :dropped, cost)
    edit end = nodes[nodes.size - 1]
    end.arrivals.push(Move {
      from: start,
      step: Step { placement: absence(field), sacrifices: [drop] },
    })
  }
}

// A field that can't join the line before it closes that line even when it isn't printed. Otherwise
// a region, which may follow its city, could end up on the street's line.
fn absence(field: Field) -> Placement {
  if field.join is none { :close_line } else { :nothing }
}

fn word_steps(field: Field, word: Word) -> List<Step> {
  claim if wording.is_permitted(field, word) {
    every step in result { allows_step(field, step) }
  }

  var steps = if word.from == 0 {
    first_word_steps(field, word.text)
  } else {
    later_word_steps(field, word.text)
  }

  if word.abbreviation is some(used) {
    for edit step in steps {
      step.sacrifices.push(sacrifice(field, :abbreviated(used), used.cost))
    }
  }

  steps
}

fn first_word_steps(field: Field, word: Str) -> List<Step> {
  new_line = Step { placement: :start_line(Piece(word)) }
  join = field.join else return [new_line]
  sacrifices: List<Sacrifice> = if join.cost > 0 {
    [sacrifice(field, :joined, join.cost)]
  } else {
    []
  }

  [new_line, Step { placement: :extend_line(Piece(join.separator + word)), sacrifices }]
}

fn later_word_steps(field: Field, word: Str) -> List<Step> {
  same_line = Step { placement: :extend_line(Piece(" {word}")) }
  cost = field.wrap_cost else return [same_line]
  wrap = sacrifice(field, :wrapped, cost)
  [Step { placement: :start_line(Piece(word)), sacrifices: [wrap] }, same_line]
}

fn sacrifice(field: Field, take change: Change, cost: Cost) -> Sacrifice {
  Sacrifice { field: field.name, change, cost }
}

// Whether the route is a run of allowed steps for each field in turn, with no field skipped.
pub spec fn follows(fields: [Field], route: [Step]) -> Bool {
  field = fields.last() else return route.is_empty()
  any cut in 0..route.size {
    follows(fields[..fields.size - 1], route[..cut])
      and every step in route[cut..] { allows_step(field, step) }
  }
}

spec fn allows_step(field: Field, step: Step) -> Bool {
  (every each in step.sacrifices { allows(field, each) })
    and if is_verbatim(field) { prints(step, field.text.bytes) } else { true }
}

// Whether the field's settings permit the sacrifice, at that cost.
pub spec fn allows(field: Field, made: Sacrifice) -> Bool {
  may_change = field.importance is not :protected
  made.field == field.name and match made.change {
    :joined => field.join is some(join) and made.cost == join.cost
    :wrapped => may_change and field.wrap_cost == some(made.cost)
    :abbreviated(used) => may_change and field.abbreviations.has(used) and made.cost == used.cost
    :dropped => field.importance is :optional(cost) and made.cost == cost
  }
}

spec fn is_verbatim(field: Field) -> Bool {
  field.importance is :protected and not field.text.is_blank()
}

spec fn prints(step: Step, text: [u8]) -> Bool {
  match step.placement {
    :start_line(piece) | :extend_line(piece) =>
      appears_at(piece.text.bytes, text, piece.text.size - text.size)
    :close_line | :nothing => false
  }
}

pub spec fn is_within(text: [u8], line: [u8]) -> Bool {
  any at in 0..=line.size { appears_at(line, text, at) }
}
