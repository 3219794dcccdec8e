// Harms that no layout can do. These are worded without the rules, and then proved from them, so
// that a mistake in the rules would show.

import ../fieldfit { Abbreviation, Field, Room, Sacrifice }
import ./characters
import ./graph { Step }
import ./rules {
  Term, Wording, arranges, is_blank, is_valid, is_wording, last_cut, lines_of, places, prints,
  spells, words_of,
}

// Whether the field's settings permit the sacrifice, at that cost.
pub spec fn allows(field: Field, made: Sacrifice) -> Bool {
  may_change = field.importance is not :protected
  made.field == field.name and match made.change {
    :joined => field.join is some(join) and made.cost == join.cost
    :wrapped => may_change and field.wrap_cost == some(made.cost)
    :split(word) => may_change
      and field.wrap_cost is not none
      and field.split_cost == some(made.cost)
      and words_of(field).has(word.bytes)
    :abbreviated(used) => may_change and field.abbreviations.has(used) and made.cost == used.cost
    :dropped => field.importance is :optional(cost) and made.cost == cost
  }
}

pub spec fn is_needed(field: Field) -> Bool {
  field.importance is not :optional(_) and not is_blank(field.text)
}

// Whether it's the field being dropped or abbreviated.
pub spec fn is_loss(field: Field, made: Sacrifice) -> Bool {
  made.field == field.name and made.change is :dropped | :abbreviated(_)
}

spec fn is_verbatim(field: Field) -> Bool {
  field.importance is :protected and not is_blank(field.text)
}

spec fn shows(step: Step, text: [u8]) -> Bool {
  match step.placement {
    :start_line(piece) | :hyphenate(piece) | :extend_line(piece) =>
      appears_at(piece.text.bytes, text, piece.text.size - text.size)
    :close_line | :nothing => false
  }
}

pub spec fn is_within(text: [u8], line: [u8]) -> Bool {
  any at in 0..=line.size { appears_at(line, text, at) }
}

spec fn allows_step(field: Field, step: Step) -> Bool {
  (every each in step.sacrifices { allows(field, each) })
    and if is_verbatim(field) { shows(step, field.text.bytes) } else { true }
}

proof fn placing_is_allowed(field: Field, steps: [Step]) {
  require places(field, steps)
  claim every step in steps { allows_step(field, step) }

  prove every wording: Wording {
    if not is_blank(field.text)
        and is_wording(field, wording.terms)
        and prints(field, wording.terms, steps) {
      every step in steps { allows_step(field, step) }
    }
  } by {
    if field.importance is not :protected {
      only_given_changes(field, words_of(field).size, wording.terms)
    }
  }
}

spec fn allows_term(field: Field, term: Term) -> Bool {
  if term.abbreviation is some(used) and not field.abbreviations.has(used) { return false }
  seam = term.seam else return true
  rules.may_split(field) and words_of(field).has(seam.word)
}

proof fn only_given_changes(field: Field, count: Int, terms: [Term]) {
  require 0 <= count <= words_of(field).size, spells(field, count, field.abbreviations, terms)
  decreases count
  claim every term in terms { allows_term(field, term) }

  prove every done in 0..count {
    every cut in 0..=terms.size {
      if spells(field, done, field.abbreviations, terms[..cut]) {
        every term in terms[..cut] { allows_term(field, term) }
      }
    }
  } by {
    only_given_changes(field, done, terms[..cut])
  }
}

pub proof fn sacrifices_are_allowed(fields: [Field], route: [Step]) {
  require arranges(fields, route)
  decreases fields.size
  claim every step in route {
    any field in fields { allows_step(field, step) }
  }

  if fields.size > 0 {
    spec cut = last_cut(fields, route)
    sacrifices_are_allowed(fields[..fields.size - 1], route[..cut])
    placing_is_allowed(fields[fields.size - 1], route[cut..])
  }
}

proof fn no_field_is_skipped(fields: [Field], route: [Step]) {
  require arranges(fields, route)
  decreases fields.size
  claim every field in fields {
    any step in route { allows_step(field, step) }
  }

  if fields.size > 0 {
    spec cut = last_cut(fields, route)
    no_field_is_skipped(fields[..fields.size - 1], route[..cut])
    placing_is_allowed(fields[fields.size - 1], route[cut..])
  }
}

pub proof fn protected_fields_are_printed(fields: [Field], route: [Step], room: Room) {
  require arranges(fields, route), graph.space_after(route, room) is not none
  claim every field in fields {
    if is_verbatim(field) {
      any line in lines_of(route) { is_within(field.text.bytes, line) }
    }
  } by {
    no_field_is_skipped(fields, route)
    printed_text_stays(route, room, field.text.bytes)
  }
}

pub proof fn no_word_vanishes(fields: [Field], route: [Step], room: Room) {
  require every field in fields { is_valid(field) }
  require arranges(fields, route), graph.space_after(route, room) is not none
  claim every field in fields {
    if is_changeable(field) and not lists_loss(field, route) {
      every word in words_of(field) {
        any line in lines_of(route) { is_within(word, line) }
      }
    }
  } by {
    words_have_steps(fields, route)
    prove every word in words_of(field) {
      any line in lines_of(route) { is_within(word, line) }
    } by {
      printed_text_stays(route, room, word)
    }
  }

  claim every field in fields {
    if lists_loss(field, route) {
      any made in route.flat_map(step => step.sacrifices) { is_loss(field, made) }
    }
  }
}

pub spec fn is_changeable(field: Field) -> Bool {
  field.importance is not :protected and not is_blank(field.text)
}

spec fn lists_loss(field: Field, steps: [Step]) -> Bool {
  any step in steps {
    any made in step.sacrifices { is_loss(field, made) }
  }
}

spec fn shows_words(field: Field, steps: [Step]) -> Bool {
  every word in words_of(field) {
    any step in steps { shows(step, word) }
  }
}

proof fn words_have_steps(fields: [Field], route: [Step]) {
  require arranges(fields, route), every field in fields { is_valid(field) }
  decreases fields.size
  claim every field in fields {
    if is_changeable(field) { lists_loss(field, route) or shows_words(field, route) }
  }

  if fields.size > 0 {
    spec cut = last_cut(fields, route)
    words_have_steps(fields[..fields.size - 1], route[..cut])
    placing_shows_words(fields[fields.size - 1], route[cut..])
  }
}

proof fn placing_shows_words(field: Field, steps: [Step]) {
  require places(field, steps), is_valid(field)
  claim if is_changeable(field) { lists_loss(field, steps) or shows_words(field, steps) }

  prove every wording: Wording {
    if is_changeable(field)
        and is_wording(field, wording.terms)
        and prints(field, wording.terms, steps)
        and not lists_loss(field, steps) {
      shows_words(field, steps)
    }
  } by {
    prove every at, term in wording.terms {
      term.abbreviation is none and shows(steps[at], term.text)
    }

    characters.words_are_printable(field.text)
    unshortened_terms_are_words(field, words_of(field).size, wording.terms)
  }
}

proof fn unshortened_terms_are_words(field: Field, count: Int, terms: [Term]) {
  spec words = words_of(field)

  require 0 <= count <= words.size, spells(field, count, field.abbreviations, terms)
  require is_valid(field), every term in terms { term.abbreviation is none }
  require every word in words { characters.is_printable(word) }
  decreases count

  claim terms == range_list(0, count).flat_map(index => rules.pieces_of(field, index))

  if count > 0 {
    prove every used in field.abbreviations {
      if rules.short_form(field, words[..count], used) is some(short) { short.size > 0 }
    } by {
      characters.short_form_is_printable(field, words[..count], used)
    }

    spec cut = terms.size - rules.pieces_of(field, count - 1).size
    unshortened_terms_are_words(field, count - 1, terms[..cut])
  }
}

proof fn printed_text_stays(route: [Step], room: Room, text: [u8]) {
  require graph.space_after(route, room) is not none, any step in route { shows(step, text) }
  decreases route.size
  claim any line in lines_of(route) { is_within(text, line) }

  spec earlier = route[..route.size - 1]
  spec last = route[route.size - 1]
  spec lines = lines_of(earlier)
  if not shows(last, text) { printed_text_stays(earlier, room, text) }
  if last.placement is :extend_line(piece) {
    graph.lines_are_counted(earlier, room)
    stays_within(text, lines[lines.size - 1], piece.text.bytes)
  }
}

proof fn stays_within(text: [u8], left: [u8], right: [u8]) {
  claim if is_within(text, left) or is_within(text, right) { is_within(text, left + right) }
}
