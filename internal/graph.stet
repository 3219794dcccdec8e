// Every way to lay some fields out, as a graph with no cycles. A node is a point in the text, and
// each route from the first node to the last is one layout. The graph doesn't depend on the room,
// which only decides which of its routes fit.

import unicode
import ../fieldfit { Abbreviation, Change, Cost, Count, Layout, Room, Sacrifice }
import ./numerals
import ./rules {
  Score, cost_of, fits, is_open, joining_never_widens, lines_of, route_cost, score_of, widths_of,
}

// A node lists the moves that end at it, each of which comes from an earlier node.
pub data Node { arrivals: List<Move> }

pub data Move { from: Size, step: Step }

// A route is a list of steps, which mean the same whatever graph they came from. `kept` counts the
// characters of a word that the step prints, without the space or separator before it.
pub data Step {
  placement: Placement,
  condition: Condition = :always,
  charges: List<Charge> = [],
  kept: Size = 0,
}

// The Sacrifice that a step makes if it's taken. A word may have as many splits as letters, so here
// they share one copy of it.
pub data Charge { field: Text, change: SharedChange, cost: Cost }

pub type SharedChange = joined | wrapped | split(Frozen<Text>) | abbreviated(Abbreviation) | dropped

fn Charge.sacrifice(self) -> Sacrifice {
  claim result == rules.sacrifice_for(self)

  change: Change = match @change {
    :joined => :joined
    :wrapped => :wrapped
    :split(word) => :split(word.value)
    :abbreviated(used) => :abbreviated(used)
    :dropped => :dropped
  }

  Sacrifice { field: @field, change, cost: @cost }
}

// Where a step may be taken. `Ending` says what a gap is.
pub type Condition = always | at_gap | not_at_gap

// What a step does on the label. `hyphenate` adds a hyphen to the current line, and then starts the
// next. A missing field prints nothing: it either closes the current line, so that no more may go
// on it, or leaves it open to the next field.
pub type Placement =
  | start_line(Span)
  | hyphenate(Span)
  | extend_line(Span)
  | close_line
  | leave_open

// What one step prints: a word or a piece of one, with any space or separator before it.
pub type Span {
  pub readonly text: Text,
  pub readonly width: Int,
  pub readonly ends_with_numeral: Bool,
  pub readonly is_accents: Bool,
} where width >= 1
  claim @width == unicode.grapheme_count(@text)
  claim @ends_with_numeral == rules.ends_with_numeral(@text)
  claim @is_accents == (@width == 1 and rules.is_accents(@text))

pub fn Span.new(take text: Text) -> Span {
  require not text.is_empty()
  claim result.text == old text

  width = unicode.grapheme_count(text)
  ends_with_numeral = numerals.ends_with_numeral(text)
  is_accents = width == 1 and numerals.is_accents(text)
  Span { text, width, ends_with_numeral, is_accents }
}

pub fn Span.led_by(self, separator: Str) -> Span {
  claim result.text == separator.bytes + @text.bytes

  if separator.is_empty() { return self }
  var text = ""
  text.reserve(separator.size + @text.size)
  text.add(separator)
  text.add(@text)
  Span(text)
}

// What some steps cost, and the counts that break a tie.
pub data Damage {
  cost: Int = 0,
  drops: Int = 0,
  abbreviations: Int = 0,
  kept: Int = 0,
  splits: Int = 0,
  wraps: Int = 0,
}

pub fn Step.damage(self) -> Damage {
  claim result.score() == score_of([self])

  Damage {
    cost: @charges.sum(charge => Int(charge.cost)),
    drops: @charges.count(charge => charge.change is :dropped),
    abbreviations: @charges.count(charge => charge.change is :abbreviated(_)),
    kept: @kept,
    splits: @charges.count(charge => charge.change is :split(_)),
    wraps: @charges.count(charge => charge.change is :wrapped),
  }
}

pub fn Damage.plus(self, other: Damage) -> Damage {
  Damage {
    cost: @cost + other.cost,
    drops: @drops + other.drops,
    abbreviations: @abbreviations + other.abbreviations,
    kept: @kept + other.kept,
    splits: @splits + other.splits,
    wraps: @wraps + other.wraps,
  }
}

// Where a route has got to on the label, which is all that decides the steps that can follow it.
pub data Cursor { space: Space, ending: Ending }

pub fn Cursor.at_start(room: Room) -> Cursor {
  Cursor { space: Space { lines: room.lines, characters: 0 }, ending: :plain }
}

// Returns none if the step can't be taken here, or doesn't fit.
pub inline fn Cursor.after(self, step: Step, room: Room) -> Cursor? {
  if not @ending.meets(step.condition) { return none }
  ending = @ending.after(step.placement)
  Cursor { space: try @space.after(step.placement, room), ending }
}

// The room that's left: the lines not yet started, and the characters free on the current one.
pub data Space { lines: Count, characters: Count }

// Returns none if it doesn't fit.
inline fn Space.after(self, placement: Placement, room: Room) -> Space? {
  match placement {
    :start_line(span) => @on_next_line(span, room)
    :hyphenate(span) => if @characters == 0 { none } else { @on_next_line(span, room) }
    :extend_line(span) => {
      if span.width > @characters { return none }
      Space { lines: @lines, characters: @characters - span.width }
    }
    :close_line => Space { lines: @lines, characters: 0 }
    :leave_open => self
  }
}

inline fn Space.on_next_line(self, span: Span, room: Room) -> Space? {
  if @lines == 0 or span.width > room.width { return none }
  Space { lines: @lines - 1, characters: room.width - span.width }
}

// A spare line doesn't make up for fewer characters, since moving to it may cost a wrap.
pub fn Space.is_at_least(self, other: Space) -> Bool {
  @lines >= other.lines and @characters >= other.characters
}

// How the open line ends. A gap is a numeral and then a missing field, where another numeral would
// look like part of the same number.
pub type Ending = plain | numeral | gap

inline fn Ending.meets(self, condition: Condition) -> Bool {
  needs_gap = condition is :at_gap
  is_gap = self is :gap
  condition is :always or needs_gap == is_gap
}

inline fn Ending.after(self, placement: Placement) -> Ending {
  match placement {
    :start_line(span) | :hyphenate(span) => if span.ends_with_numeral { :numeral } else { :plain }
    :extend_line(span) => {
      adds_accents_to_numeral = span.is_accents and self is :numeral | :gap
      if span.ends_with_numeral or adds_accents_to_numeral { :numeral } else { :plain }
    }
    :close_line => :plain
    :leave_open => if self is :plain { :plain } else { :gap }
  }
}

// The route has to fit some room, or it might extend a line before it has started one.
pub fn layout_of(route: [Step]) -> Layout {
  claim result.lines == lines_of(route)
  claim result.sacrifices == route.flat_map(step => rules.sacrifices_of(step))
  claim result.cost == cost_of(result.sacrifices) and result.cost == route_cost(route)
  claim if joining_never_widens() { is_no_wider(result.lines, widths_of(route)) }

  var lines = List<Text>(), sacrifices = List<Sacrifice>()
  for at, step in route {
    invariant if joining_never_widens() { is_no_wider(lines, widths_of(route[..at])) }

    match step.placement {
      :start_line(span) => lines.push(span.text)
      :hyphenate(span) => {
        spec before = lines
        lines[lines.size - 1].add("-")
        proof hyphen_adds_one(before[lines.size - 1], lines[lines.size - 1], "-")
        lines.push(span.text)
      }
      :extend_line(span) => lines[lines.size - 1].add(span.text)
      :close_line | :leave_open => {}
    }

    sacrifices.append(step.charges.map(charge => charge.sacrifice()))
  }

  cost = sacrifices.sum(sacrifice => Int(sacrifice.cost))
  Layout { lines, sacrifices, cost }
}

// Claims are written in these terms.

pub spec fn Damage.score(self) -> Score {
  Score {
    cost: @cost,
    drops: @drops,
    abbreviations: @abbreviations,
    kept: @kept,
    splits: @splits,
    wraps: @wraps,
  }
}

// Whether the route goes from the first node to the last, within the room.
pub spec fn is_solution(nodes: [Node], route: [Step], room: Room) -> Bool {
  leads_to(nodes, route, nodes.size - 1) and cursor_after(route, room) is not none
}

pub spec fn leads_to(nodes: [Node], route: [Step], at: Int) -> Bool {
  last = route.last() else return at == 0
  0 < at < nodes.size and any move in nodes[at].arrivals {
    move.from < at and move.step == last and leads_to(nodes, route[..route.size - 1], move.from)
  }
}

// The move by which the route arrives.
pub spec fn last_move(nodes: [Node], route: [Step], at: Int) -> Move {
  require route.size > 0, leads_to(nodes, route, at)
  claim nodes[at].arrivals.has(result) and result.step == route[route.size - 1]
  claim result.from < at and leads_to(nodes, route[..route.size - 1], result.from)

  nodes[at].arrivals.first_where(move => {
    move.from < at
      and move.step == route[route.size - 1]
      and leads_to(nodes, route[..route.size - 1], move.from)
  }) else never
}

pub spec fn cursor_after(route: [Step], room: Room) -> Cursor? {
  last = route.last() else return Cursor.at_start(room)
  cursor = try cursor_after(route[..route.size - 1], room)
  cursor.after(last, room)
}

pub spec fn is_no_wider(lines: [Text], widths: [Int]) -> Bool {
  lines.size == widths.size
    and every at, line in lines { unicode.grapheme_count(line) <= widths[at] }
}

proof fn hyphen_adds_one(line: Text, longer: Text, hyphen: Text) {
  require hyphen.size == 1, longer == line + hyphen
  claim if joining_never_widens() {
    unicode.grapheme_count(longer) <= unicode.grapheme_count(line) + 1
  }

  prove unicode.grapheme_count(hyphen) <= 1
}

// Moving the cursor a step at a time lets through just the routes that fit.
pub proof fn cursor_is_exact(route: [Step], room: Room) {
  decreases route.size

  spec widths = widths_of(route)
  claim (cursor_after(route, room) is not none) == fits(route, room)
  claim if cursor_after(route, room) is some(cursor) {
    cursor.space.lines == room.lines - widths.size
      and (cursor.ending is not :plain) == rules.is_after_numeral(route)
      and (cursor.ending is :gap) == rules.is_at_gap(route)
      and if is_open(route) {
        widths.size > 0 and cursor.space.characters == room.width - widths[widths.size - 1]
      } else {
        cursor.space.characters == 0
      }
  }

  if route.size > 0 { cursor_is_exact(route[..route.size - 1], room) }
}

pub proof fn cursor_is_always_exact(room: Room) {
  claim every route: List<Step> {
    (cursor_after(route, room) is not none) == fits(route, room)
  } by {
    cursor_is_exact(route, room)
  }
}

pub proof fn lines_are_counted(route: [Step], room: Room) {
  claim if cursor_after(route, room) is some(cursor) {
    lines_of(route).size == room.lines - cursor.space.lines
      and (cursor.space.characters == 0 or lines_of(route).size > 0)
  }
}
