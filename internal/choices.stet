// Turns fields into the graph of all that their caller allows.

import unicode
import ../fieldfit { Change, Cost, Field, Sacrifice }
import ./graph { Move, Node, Piece, Placement }
import ./wording { Word }

pub fn graph_of(fields: [Field]) -> List<Node> {
  var nodes: List<Node> = [Node { arrivals: [] }]
  for field in fields { add_field(edit nodes, field) }

  nodes
}

// The field starts at what was the last node, and ends at the new last one.
fn add_field(edit nodes: List<Node>, field: Field) {
  start = nodes.size - 1
  if field.text.is_blank() {
    nodes.push(Node { arrivals: [Move { from: start, placement: absence(field) }] })
    return
  }

  for words in wording.wordings(field) {
    var arrivals = List<Move>()
    for word in words { arrivals.append(word_moves(field, word, start + word.from)) }
    nodes.push(Node { arrivals })
  }

  if field.importance is :optional(cost) {
    drop = sacrifice(field, :dropped, cost)
    edit end = nodes[nodes.size - 1]
    end.arrivals.push(Move { from: start, placement: absence(field), sacrifices: [drop] })
  }
}

// A field that can't join the line before it closes that line even when it isn't printed. Otherwise
// a region, which may follow its city, could end up on the street's line.
fn absence(field: Field) -> Placement {
  if field.join is none { :close_line } else { :nothing }
}

fn word_moves(field: Field, word: Word, from: Size) -> List<Move> {
  var moves = if word.from == 0 {
    first_word_moves(field, word.text, from)
  } else {
    later_word_moves(field, word.text, from)
  }

  if word.abbreviation is some(used) {
    for edit move in moves {
      move.sacrifices.push(sacrifice(field, :abbreviated(used), used.cost))
    }
  }

  moves
}

fn first_word_moves(field: Field, word: Str, from: Size) -> List<Move> {
  new_line = Move { from, placement: :start_line(measured(word)) }
  join = field.join else return [new_line]
  sacrifices: List<Sacrifice> = if join.cost > 0 {
    [sacrifice(field, :joined, join.cost)]
  } else {
    []
  }

  [new_line, Move { from, placement: :extend_line(measured(join.separator + word)), sacrifices }]
}

fn later_word_moves(field: Field, word: Str, from: Size) -> List<Move> {
  same_line = Move { from, placement: :extend_line(measured(" {word}")) }
  cost = field.wrap_cost else return [same_line]
  wrap = sacrifice(field, :wrapped, cost)
  [Move { from, placement: :start_line(measured(word)), sacrifices: [wrap] }, same_line]
}

fn measured(text: Str) -> Piece { Piece { text, width: unicode.grapheme_count(text) } }

fn sacrifice(field: Field, take change: Change, cost: Cost) -> Sacrifice {
  Sacrifice { field: field.name, change, cost }
}
