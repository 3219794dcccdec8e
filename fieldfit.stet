// Fits ordered fields, such as the parts of an address, into a few short lines at the least cost.

pub module

import unicode
import ./internal/choices
import ./internal/graph
import ./internal/harms
import ./internal/refusal
import ./internal/rules
import ./internal/search
import ./internal/validation

// The space on a label. The width counts characters as a reader sees them, so a letter with its
// accents is one.
pub data Room { lines: Count, width: Count }

pub type Count = Int where it >= 0

// How much a change hurts, on a scale of the caller's choosing.
pub type Cost = u32

pub data Field {
  // What sacrifices and refusals call this field.
  name: Text,
  // A blank text takes no room and costs nothing. White space is tidied, unless it's protected.
  text: Text,
  importance: Importance = :required,
  // Lets it share a line with the field before it. With none, it always starts a line.
  join: Join? = none,
  // The cost of each line break between its words, or none to keep it on one line.
  wrap_cost: Cost? = 1,
  // The cost of each line break inside a word, or none to keep its words whole. It's ignored
  // without a wrap cost. README.md lists the places where a word may be split.
  split_cost: Cost? = none,
  // The only ways in which it may be shortened.
  abbreviations: List<Abbreviation> = [],
  // Prints its words and short forms in capitals, for free, unless it's protected. Long forms still
  // match the text as it's written, and the separator is printed as given.
  in_capitals: Bool = false,
}

// A protected field is printed exactly as given, on one line, whatever its other settings say. A
// required one may be changed, and an optional one may also be dropped whole, at its cost.
pub type Importance = protected | required | optional(Cost)

// The separator goes before the field, and only if it does share a line. When a field is left out,
// the next may take its place only if both have a Join.
pub data Join { separator: Text = " ", cost: Cost = 0 }

// `long` is one or more whole words, in the same case as in the field. Each use costs `cost`.
pub data Abbreviation { long: Text, short: Text, cost: Cost = 1 }

// The sacrifices are in the order of the text, and `cost` is their total. A free join isn't listed.
pub data Layout { lines: List<Text>, sacrifices: List<Sacrifice>, cost: Int }

pub data Sacrifice { field: Text, change: Change, cost: Cost }

// A split gives the whole word, as it would be printed in one piece.
pub type Change = joined | wrapped | split(Text) | abbreviated(Abbreviation) | dropped

Sacrifice is Shown {
  fn text(self) -> Text {
    what = match @change {
      :joined => "shares a line"
      :wrapped => "wrapped"
      :split(word) => "{word} was split"
      :abbreviated(used) => "{used.long} became {used.short}"
      :dropped => "dropped"
    }

    "{@field}: {what} (cost {@cost})"
  }
}

// Names the required and protected fields that won't fit, in their order. The rest fit once those
// are blank, but not with any one of them. Protected fields get the room first, then earlier ones.
pub data DoesNotFit { fields: List<Text> }

DoesNotFit is Shown {
  fn text(self) -> Text { "there's no room for {@fields.join(", ")}" }
}

// A field that no room would make acceptable.
pub data InvalidField { name: Text, problem: Problem }

pub table Problem    | description: Str {
  blank_abbreviation | "an abbreviation with a blank side"
  control_character  | "a control character that would be printed"
}

InvalidField is Shown {
  fn text(self) -> Text { "the field {@name} has {@problem.description}" }
}

// Returns the least costly layout of the fields that fits the room. A tie goes to the fewest drops,
// then the fewest abbreviations, the most text, and the fewest splits, wraps and lines.
//
// Its claims are about what's printed, then what that costs, and then its failures. Their terms are
// in internal/rules.stet and internal/harms.stet.
pub fn fit(fields: [Field], room: Room) -> Layout fails DoesNotFit | InvalidField {
  claim terminates

  // The layout is within the room.
  claim if succeeds { result.lines.size <= room.lines }
  claim if succeeds {
    every line in result.lines { unicode.grapheme_count(line) <= room.width }
  }

  // No line is only white space and default ignorable characters, whatever the rules call blank.
  claim if succeeds {
    every line in result.lines { harms.is_visible(line) }
  }

  // No line has a control character.
  claim if succeeds {
    every line in result.lines { not rules.has_control(line) }
  }

  // A protected field's whole text is on one of the lines.
  claim if succeeds {
    every field in fields {
      if field.importance is :protected and not rules.is_blank(field.text) {
        any line in result.lines { harms.is_within(field.text.bytes, line.bytes) }
      }
    }
  }

  // Each word of any other field is on a line, unless a drop or an abbreviation is listed for the
  // field, or a split for that word.
  claim if succeeds {
    every field in fields {
      if harms.is_changeable(field)
          and not any made in result.sacrifices { harms.is_loss(field, made) } {
        every word in rules.printed_words(field) {
          (any line in result.lines { harms.is_within(word, line.bytes) })
            or any made in result.sacrifices { harms.is_split(field, word, made) }
        }
      }
    }
  }

  // Even a word that's split is all there, once the lines are run together without added hyphens.
  claim if succeeds {
    any whole: harms.Rejoined {
      harms.run_together(result.lines, whole.text) and every field in fields {
        if harms.is_changeable(field)
            and not any made in result.sacrifices { harms.is_loss(field, made) } {
          every word in rules.printed_words(field) { harms.is_within(word, whole.text) }
        }
      }
    }
  }

  // Each sacrifice is one that the caller allowed.
  claim if succeeds {
    every made in result.sacrifices {
      any field in fields { harms.allows(field, made) }
    }
  }

  // The layout's cost is their total.
  claim if succeeds {
    result.cost == result.sacrifices.sum(sacrifice => Int(sacrifice.cost))
  }

  // Its lines and sacrifices are those of a layout that the rules allow, and none ranks above it.
  // So none has more text at the same cost, with as many drops and abbreviations.
  claim if succeeds {
    any steps: List<graph.Step> {
      rules.is_layout(fields, steps, room)
        and result.lines == rules.lines_of(steps)
        and result.sacrifices == steps.flat_map(step => rules.sacrifices_of(step))
        and every other: List<graph.Step> {
          if rules.is_layout(fields, other, room) { rules.is_as_good(steps, other) }
        }
    }
  }

  // If the rules allow any layout, it isn't refused, and its answer costs no more.
  claim if not fails InvalidField(_) {
    every other: List<graph.Step> {
      if rules.is_layout(fields, other, room) {
        succeeds and result.cost <= rules.route_cost(other)
      }
    }
  }

  // It names just the fields that the rules leave over, and the rest fit once those are blank.
  claim if fails DoesNotFit(failure) {
    any is_named: List<Bool> {
      rules.is_left_over(fields, is_named, room)
        and failure.fields == rules.names_of(fields, is_named)
        and rules.has_layout(rules.without(fields, is_named), room)
    }
  }

  // A refusal always names something, and never a field that's optional or blank.
  claim if fails DoesNotFit(failure) {
    failure.fields.size > 0 and every name in failure.fields {
      any field in fields { field.name == name and harms.is_needed(field) }
    }
  }

  // An invalid field is always refused. It names the first one, and a problem that it has.
  claim (fails InvalidField) == any field in fields { not rules.is_valid(field) }
  claim if fails InvalidField(failure) {
    any at, field in fields {
      failure.name == field.name
        and rules.has_problem(field, failure.problem)
        and every earlier in fields[..at] { rules.is_valid(earlier) }
    }
  }

  for field in fields {
    if validation.problem_of(field) is some(problem) {
      fail InvalidField { name: field.name, problem }
    }
  }

  route = cheapest_steps(fields, room)
    else fail DoesNotFit { fields: refusal.left_over(fields, room) }

  proof graph.lines_are_counted(route, room)
  proof harms.protected_fields_are_printed(fields, route, room)
  proof harms.no_word_vanishes(fields, route, room)
  proof harms.pieces_make_up_words(fields, route, room)
  proof harms.lines_are_printable(fields, route)
  proof harms.sacrifices_are_allowed(fields, route)
  layout = graph.layout_of(route)

  // The search adds up the widths of spans. That's proved to be enough if joined text is never
  // wider than its parts, so only a change to Unicode's rules could set off this check.
  prove if rules.joining_never_widens() {
    every line in layout.lines { unicode.grapheme_count(line) <= room.width }
  }

  if layout.lines.any(line => is_too_wide(line, room)) { panic("a line is wider than its pieces") }

  layout
}

fn cheapest_steps(fields: [Field], room: Room) -> List<graph.Step>? {
  claim if result is some(route) { rules.is_layout(fields, route, room) }
  claim every other: List<graph.Step> {
    if rules.is_layout(fields, other, room) {
      result is some(route) and rules.is_as_good(route, other)
    }
  }

  proof graph.cursor_is_always_exact(room)
  search.cheapest_route(choices.graph_of(fields), room)
}

fn is_too_wide(line: Str, room: Room) -> Bool {
  claim result == (unicode.grapheme_count(line) > room.width)

  // Each character has at least one byte, so a line whose bytes fit needn't be counted.
  line.size > room.width and unicode.grapheme_count(line) > room.width
}
