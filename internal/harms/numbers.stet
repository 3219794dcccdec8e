// Why a number is never split, and a missing field never runs two numbers together. Nothing calls
// the first two proofs, but README.md's promises about numerals rest on them.

part of harms

// A word has no seam inside a character as a reader sees it, or between two numerals.
pub proof fn numbers_stay_whole(word: Str, marks: [Bool], at: Size) {
  require seam_at(word, marks, at) is not none
  claim rules.character_start(word, at) == at
  claim not (starts_with_numeral(word[rules.character_start(word, at - 1)..])
    and starts_with_numeral(word[at..]))
}

// Only a separator that itself starts with a numeral can put one straight after another.
pub proof fn numbers_stay_apart(fields: [Field], steps: [Step], room: Room, left: Int, right: Int) {
  require rules.is_layout(fields, steps, room), every field in fields { has_plain_separator(field) }
  require 0 <= left, left + 1 < right < steps.size
  require every between in left + 1..right { steps[between].placement is :leave_open }
  claim not (leaves_numeral(steps[left]) and adds_numeral(steps[right]))

  if leaves_numeral(steps[left]) {
    numeral_stays_last(steps[..right], left)
    start_is_connected(steps, right + 1)
    gaps_are_heeded(fields, steps, right)
  }
}

// This has its own list of numerals, so that a slip in the rules' list would show.
spec fn starts_with_numeral(text: Str) -> Bool {
  char = text.char_list().first() else return false
  unicode.is_digit(char)
    or char is '〇' | '一' | '二' | '三' | '四' | '五' | '六' | '七' | '八' | '九'
    or char is '十' | '百' | '千' | '万'
}

spec fn has_plain_separator(field: Field) -> Bool {
  not (field.join is some(join) and starts_with_numeral(join.separator))
}

// Whether the last character that it prints is a numeral.
spec fn leaves_numeral(step: Step) -> Bool {
  step.placement is :start_line(span) | :hyphenate(span) | :extend_line(span)
    and starts_with_numeral(span.text[unicode.grapheme_start(span.text, span.text.size - 1)..])
}

// Whether it puts a numeral straight after what's on the line.
spec fn adds_numeral(step: Step) -> Bool {
  step.placement is :extend_line(span) and starts_with_numeral(span.text)
}

proof fn numeral_stays_last(steps: [Step], left: Int) {
  require 0 <= left < steps.size, leaves_numeral(steps[left])
  require every later in left + 1..steps.size { steps[later].placement is :leave_open }
  decreases steps.size
  claim rules.is_after_numeral(steps)

  if left < steps.size - 1 { numeral_stays_last(steps[..steps.size - 1], left) }
}

proof fn start_is_connected(steps: [Step], count: Int) {
  require rules.is_connected(steps), 0 <= count <= steps.size
  decreases steps.size
  claim rules.is_connected(steps[..count])

  if count < steps.size { start_is_connected(steps[..steps.size - 1], count) }
}

// Whether it can't be taken at a gap, or does no harm there.
spec fn heeds_gap(step: Step) -> Bool {
  opaque

  step.condition is :not_at_gap or not adds_numeral(step)
}

proof fn gaps_are_heeded(fields: [Field], steps: [Step], at: Int) {
  require arranges(fields, steps), every field in fields { has_plain_separator(field) }
  require 0 < at < steps.size, steps[at - 1].placement is :leave_open
  decreases fields.size
  claim heeds_gap(steps[at])

  spec cut = last_cut(fields, steps)
  if at < cut {
    gaps_are_heeded(fields[..fields.size - 1], steps[..cut], at)
  } else {
    placing_heeds_gap(fields[fields.size - 1], steps[cut..])
  }
}

proof fn placing_heeds_gap(field: Field, steps: [Step]) {
  require places(field, steps), steps.size > 0, has_plain_separator(field)
  claim heeds_gap(steps[0])
  claim steps.size == 1 or every step in steps { step.placement is not :leave_open }

  prove every wording: Wording {
    if is_wording(field, wording.terms) and prints(field, wording.terms, steps) {
      heeds_gap(steps[0])
    }
  } by {
    if field.importance is not :protected {
      no_seam_starts_a_field(field, words_of(field).size, wording.terms)
    }
  }
}

proof fn no_seam_starts_a_field(field: Field, count: Int, terms: [Term]) {
  require 0 <= count <= words_of(field).size, spells(field, count, field.abbreviations, terms)
  decreases count
  claim terms.is_empty() or terms[0].seam is none

  if count > 0 and rules.may_split(field) {
    spec word = printed_words(field)[count - 1]
    no_seam_starts_a_word(word, rules.word_marks(field, count - 1), word.size)
  }

  prove every done in 0..count {
    every cut in 1..=terms.size {
      if spells(field, done, field.abbreviations, terms[..cut]) { terms[0].seam is none }
    }
  } by {
    no_seam_starts_a_field(field, done, terms[..cut])
  }
}

proof fn no_seam_starts_a_word(word: [u8], marks: [Bool], end: Int) {
  require 0 <= end <= word.size
  decreases end
  claim end == 0 or pieces_before(word, marks, end)[0].seam is none

  if end > 0 {
    no_seam_starts_a_word(word, marks, piece_start(word, marks, end))
  }
}
