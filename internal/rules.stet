// What a layout is, in the caller's terms. The claims of `fit` are written in these, and none of
// them mentions the graph or calls the package's code, so a slip there can't change them too.
//
// This file says which steps place a field. Each part in rules/ has the rules of one subject.

import unicode
import unicode/forms
import ../fieldfit { Abbreviation, Change, Cost, Field, Join, Problem, Room, Sacrifice }
import ./casing
import ./graph { Charge, Condition, SharedChange, Step }

part rules/characters, rules/costs, rules/lines, rules/numerals, rules/refusals, rules/splits
part rules/validity, rules/wordings, rules/words

// Whether the steps are a way to lay the fields out in the room.
pub spec fn is_layout(fields: [Field], steps: [Step], room: Room) -> Bool {
  arranges(fields, steps) and fits(steps, room)
}

pub spec fn has_layout(fields: [Field], room: Room) -> Bool {
  opaque

  any steps: List<Step> { is_layout(fields, steps, room) }
}

// Whether the steps place each field in turn, and do nothing else.
pub spec fn arranges(fields: [Field], steps: [Step]) -> Bool {
  field = fields.last() else return steps.is_empty()
  any cut in 0..steps.size {
    arranges(fields[..fields.size - 1], steps[..cut]) and places(field, steps[cut..])
  }
}

// Where the last field's steps begin.
pub spec fn last_cut(fields: [Field], steps: [Step]) -> Int {
  require fields.size > 0, arranges(fields, steps)
  claim 0 <= result < steps.size and arranges(fields[..fields.size - 1], steps[..result])
  claim places(fields[fields.size - 1], steps[result..])

  range_list(0, steps.size).first_where(cut => {
    0 <= cut < steps.size
      and arranges(fields[..fields.size - 1], steps[..cut])
      and places(fields[fields.size - 1], steps[cut..])
  }) else never
}

pub spec fn places(field: Field, steps: [Step]) -> Bool {
  opaque

  if steps.size == 1 and leaves_out(field, steps[0]) { return true }
  not is_blank(field.text) and any wording: Wording {
    is_wording(field, wording.terms) and prints(field, wording.terms, steps)
  }
}

// A blank field is left out for nothing, and an optional one at its cost.
pub spec fn leaves_out(field: Field, step: Step) -> Bool {
  if step.placement != (if field.join is none { :close_line } else { :leave_open }) { return false }
  if step.kept != 0 or step.condition is not :always { return false }
  if is_blank(field.text) { return step.charges.is_empty() }
  field.importance is :optional(cost) and step.charges == listed(field, :dropped, cost)
}

pub spec fn prints(field: Field, terms: [Term], steps: [Step]) -> Bool {
  steps.size == terms.size
    and every at, step in steps { prints_term(field, terms[at], at == 0, step) }
}

// Whether the step prints just the term and what goes before it, and lists just what that gives up.
pub spec fn prints_term(field: Field, term: Term, is_first: Bool, step: Step) -> Bool {
  opaque

  if step.kept != characters_in(term.text) { return false }

  // Only a join can depend on how the line ends.
  is_join = is_first and term.seam is none and step.placement is :extend_line(_)
  if not is_join and step.condition is not :always { return false }
  if term.seam is some(seam) { return continues_word(field, seam, term.text, step) }
  shortening = if term.abbreviation is some(used) {
    listed(field, :abbreviated(used), used.cost)
  } else {
    []
  }

  match step.placement {
    :start_line(span) if is_first => span.text == term.text and step.charges == shortening
    :start_line(span) => {
      cost = field.wrap_cost else return false
      span.text == term.text and step.charges == listed(field, :wrapped, cost) + shortening
    }
    :extend_line(span) if is_first => {
      join = field.join else return false
      joining = if join.cost > 0 { listed(field, :joined, join.cost) } else { [] }
      separator = separator_for(join, term.text, step.condition) else return false
      span.text == separator + term.text and step.charges == joining + shortening
    }
    :extend_line(span) => span.text == " ".bytes + term.text and step.charges == shortening
    :hyphenate(_) | :close_line | :leave_open => false
  }
}

// A later piece of a word follows the one before with nothing between, or is split from it.
spec fn continues_word(field: Field, seam: Seam, text: [u8], step: Step) -> Bool {
  match step.placement {
    :extend_line(span) => span.text == text and step.charges.is_empty()
    :start_line(span) | :hyphenate(span) => span.text == text
      and (step.placement is :hyphenate(_)) == seam.adds_hyphen
      and charges_just_a_split(field, seam.word, step.charges)
    :close_line | :leave_open => false
  }
}

spec fn charges_just_a_split(field: Field, word: [u8], charges: [Charge]) -> Bool {
  charges is [made]
    and made.field == field.name
    and field.split_cost == some(made.cost)
    and made.change is :split(whole)
    and whole.value == word
}

spec fn listed(field: Field, change: SharedChange, cost: Cost) -> [Charge] {
  [Charge { field: field.name, change, cost }]
}
