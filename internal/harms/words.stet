// Why a field that isn't protected keeps all of its words, unless a loss is listed for it.

part of harms

// Each word is whole on one line, unless its split is listed.
pub proof fn no_word_vanishes(fields: [Field], route: [Step], room: Room) {
  require every field in fields { is_valid(field) }
  require arranges(fields, route), graph.cursor_after(route, room) is not none

  spec listed = route.flat_map(step => sacrifices_of(step))
  claim every field in fields {
    if is_changeable(field) and not lists_loss(field, route) {
      every word in printed_words(field) {
        lists_split(field, word, route) or any line in lines_of(route) { is_within(word, line) }
      }
    }
  } by {
    words_have_steps(fields, route, " ")
    casing.keeps_words(field, as_read(field, field.text))
    word_lemmas.words_are_parts(cased(field, as_read(field, field.text)))
    prove every word in printed_words(field) {
      lists_split(field, word, route) or any line in lines_of(route) { is_within(word, line) }
    } by {
      unbroken_word_is_on_one_line(route, room, word)
    }
  }

  claim every field in fields {
    if lists_loss(field, route) {
      any made in listed { is_loss(field, made) }
    }
  }

  claim every field in fields {
    every word in printed_words(field) {
      if lists_split(field, word, route) {
        any made in listed { is_split(field, word, made) }
      }
    }
  }
}

// Even a word that's split is all there, once the lines are run together.
pub proof fn pieces_make_up_words(fields: [Field], route: [Step], room: Room) {
  require every field in fields { is_valid(field) }
  require arranges(fields, route), graph.cursor_after(route, room) is not none
  claim any whole: Rejoined {
    run_together(lines_of(route), whole.text) and every field in fields {
      if is_changeable(field) and not lists_loss(field, route) {
        every word in printed_words(field) { is_within(word, whole.text) }
      }
    }
  }

  words_have_steps(fields, route, "")
  lines_run_together(route, room)
}

spec fn lists_loss(field: Field, steps: [Step]) -> Bool {
  any step in steps {
    any made in sacrifices_of(step) { is_loss(field, made) }
  }
}

spec fn lists_split(field: Field, word: [u8], steps: [Step]) -> Bool {
  any step in steps {
    any made in sacrifices_of(step) { is_split(field, word, made) }
  }
}

// What the steps print, with `line_break` before each line, and without any added hyphen.
spec fn flow(steps: [Step], line_break: [u8]) -> [u8] {
  last = steps.last() else return []
  flow(steps[..steps.size - 1], line_break) + match last.placement {
    :start_line(span) | :hyphenate(span) => line_break + span.text.bytes
    :extend_line(span) => span.text.bytes
    :close_line | :leave_open => []
  }
}

proof fn flow_is_cut(steps: [Step], line_break: [u8], cut: Int) {
  require 0 <= cut <= steps.size
  decreases steps.size
  claim flow(steps, line_break) == flow(steps[..cut], line_break) + flow(steps[cut..], line_break)

  if cut < steps.size { flow_is_cut(steps[..steps.size - 1], line_break, cut) }
}

// Only a split that's listed can put a line break inside the word.
spec fn shows_word(field: Field, word: [u8], steps: [Step], line_break: [u8]) -> Bool {
  opaque

  is_within(word, flow(steps, line_break))
    or line_break.size > 0 and lists_split(field, word, steps)
}

proof fn word_stays_shown(field: Field, steps: [Step], line_break: [u8], cut: Int) {
  require 0 <= cut <= steps.size
  claim every word in printed_words(field) {
    if shows_word(field, word, steps[..cut], line_break)
        or shows_word(field, word, steps[cut..], line_break) {
      shows_word(field, word, steps, line_break)
    }
  } by {
    flow_is_cut(steps, line_break, cut)
  }
}

spec fn shows_words(field: Field, steps: [Step], line_break: [u8]) -> Bool {
  every word in printed_words(field) { shows_word(field, word, steps, line_break) }
}

proof fn words_have_steps(fields: [Field], route: [Step], line_break: [u8]) {
  require arranges(fields, route), every field in fields { is_valid(field) }
  decreases fields.size
  claim every field in fields {
    if is_changeable(field) {
      lists_loss(field, route) or shows_words(field, route, line_break)
    }
  } by {
    spec cut = last_cut(fields, route)
    words_have_steps(fields[..fields.size - 1], route[..cut], line_break)
    placing_shows_words(fields[fields.size - 1], route[cut..], line_break)
    word_stays_shown(field, route, line_break, cut)
  }
}

proof fn placing_shows_words(field: Field, steps: [Step], line_break: [u8]) {
  require places(field, steps), is_valid(field)
  claim if is_changeable(field) {
    lists_loss(field, steps) or shows_words(field, steps, line_break)
  }

  prove every wording: Wording {
    if is_changeable(field)
        and is_wording(field, wording.terms)
        and prints(field, wording.terms, steps)
        and not lists_loss(field, steps) {
      shows_words(field, steps, line_break)
    }
  } by {
    only_given_changes(field, words_of(field).size, wording.terms)
    prove every at, term in wording.terms {
      term.abbreviation is none and shows(steps[at], term.text)
    }

    reading_hides_only_blanks(field, field.text)
    words_are_printable(as_read(field, field.text))
    unshortened_words_are_shown(field, words_of(field).size, wording.terms, steps, line_break)
  }
}

proof fn unshortened_words_are_shown(
  field: Field,
  count: Int,
  terms: [Term],
  steps: [Step],
  line_break: [u8],
) {
  spec words = words_of(field)

  require 0 <= count <= words.size, spells(field, count, field.abbreviations, terms)
  require prints(field, terms, steps), every term in terms { term.abbreviation is none }
  require is_valid(field), every word in words { is_printable(word) }
  decreases count

  claim every word in printed_words(field)[..count] { shows_word(field, word, steps, line_break) }

  if count > 0 {
    prove every used in field.abbreviations {
      if short_form(field, words[..count], used) is some(short) {
        not rules.ends_in(terms, rules.short_terms(short, used))
      }
    } by {
      short_form_is_printable(field, words[..count], used)
    }

    spec word = printed_words(field)[count - 1]
    spec cut = terms.size - rules.pieces_of(field, count - 1).size
    unshortened_words_are_shown(field, count - 1, terms[..cut], steps[..cut], line_break)
    word_stays_shown(field, steps, line_break, cut)
    if line_break.is_empty() or not lists_split(field, word, steps) {
      if rules.may_split(field) {
        pieces_make_word(
          field,
          word,
          rules.word_marks(field, count - 1),
          word.size,
          terms,
          steps,
          line_break,
        )
      }

      prove appears_at(flow(steps, line_break), word, flow(steps, line_break).size - word.size)
    }
  }
}

proof fn pieces_make_word(
  field: Field,
  word: [u8],
  marks: [Bool],
  end: Int,
  terms: [Term],
  steps: [Step],
  line_break: [u8],
) {
  require 0 < end <= word.size, rules.ends_in(terms, pieces_before(word, marks, end))
  require prints(field, terms, steps), line_break.is_empty() or not lists_split(field, word, steps)
  decreases end
  claim appears_at(flow(steps, line_break), word[..end], flow(steps, line_break).size - end)

  spec start = piece_start(word, marks, end)
  spec last = steps.size - 1
  prove terms[last] == pieces_before(word, marks, end)[pieces_before(word, marks, start).size]
  prove terms[last].text == word[start..end] and shows(steps[last], word[start..end])
  if start > 0 {
    pieces_make_word(field, word, marks, start, terms[..last], steps[..last], line_break)
    prove flow(steps, line_break) == flow(steps[..last], line_break) + word[start..end]
  }
}

proof fn unbroken_word_is_on_one_line(route: [Step], room: Room, word: [u8]) {
  require graph.cursor_after(route, room) is not none, word.size > 0, not word.has(' ')
  decreases route.size

  spec text = flow(route, " ")
  claim if is_within(word, text) {
    any line in lines_of(route) { is_within(word, line) }
  }

  claim if lines_of(route).last() is some(line) {
    line.size < text.size and text == text[..text.size - line.size - 1] + " " + line
  }

  if route.last() is some(last) {
    spec earlier = route[..route.size - 1]
    spec before = flow(earlier, " ")
    unbroken_word_is_on_one_line(earlier, room, word)
    graph.lines_are_counted(earlier, room)
    match last.placement {
      :start_line(span) => is_on_one_side(word, before, span.text)
      :hyphenate(span) => {
        stays_within(word, lines_of(earlier)[lines_of(earlier).size - 1], "-")
      }
      :extend_line(span) => {
        spec line = lines_of(earlier)[lines_of(earlier).size - 1]
        spec head = before[..before.size - line.size - 1]
        is_on_one_side(word, head, line + span.text.bytes)
      }
      :close_line | :leave_open => {}
    }
  }
}

proof fn is_on_one_side(word: [u8], left: [u8], right: [u8]) {
  require not word.has(' ')
  claim if is_within(word, left + " " + right) { is_within(word, left) or is_within(word, right) }
}

proof fn lines_run_together(route: [Step], room: Room) {
  require graph.cursor_after(route, room) is not none
  decreases route.size
  claim run_together(lines_of(route), flow(route, ""))

  if route.last() is some(last) {
    spec earlier = route[..route.size - 1]
    lines_run_together(earlier, room)
    graph.lines_are_counted(earlier, room)
    match last.placement {
      :start_line(span) => one_more_line(lines_of(earlier), flow(earlier, ""), span.text)
      // The hyphen goes on the last line, and is left out again when the next one follows.
      :hyphenate(span) => {
        spec lines = lines_of(earlier)
        spec hyphenated = lines.with_item_at(lines.size - 1, lines[lines.size - 1] + "-".bytes)
        last_line_grows(lines, flow(earlier, ""), "-")
        one_more_line(hyphenated, flow(earlier, ""), span.text)
      }
      :extend_line(span) => last_line_grows(lines_of(earlier), flow(earlier, ""), span.text)
      :close_line | :leave_open => {}
    }
  }
}

proof fn one_more_line(lines: [[u8]], text: [u8], line: [u8]) {
  require run_together(lines, text) or run_together(lines, text + "-")
  claim run_together(lines + [line], text + line)
}

proof fn last_line_grows(lines: [[u8]], text: [u8], more: [u8]) {
  require lines.size > 0, run_together(lines, text)

  spec last = lines.size - 1
  claim run_together(lines.with_item_at(last, lines[last] + more), text + more)
}
