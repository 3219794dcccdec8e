// Why each sacrifice is one that the caller allowed.

part of harms

pub proof fn sacrifices_are_allowed(fields: [Field], route: [Step]) {
  require arranges(fields, route)
  decreases fields.size
  claim every step in route {
    any field in fields { allows_step(field, step) }
  }

  if fields.size > 0 {
    spec cut = last_cut(fields, route)
    sacrifices_are_allowed(fields[..fields.size - 1], route[..cut])
    placing_is_allowed(fields[fields.size - 1], route[cut..])
  }
}

spec fn allows_step(field: Field, step: Step) -> Bool {
  (every each in sacrifices_of(step) { allows(field, each) })
    and if is_verbatim(field) { shows(step, field.text.bytes) } else { true }
}

proof fn placing_is_allowed(field: Field, steps: [Step]) {
  require places(field, steps)
  claim every step in steps { allows_step(field, step) }

  prove every wording: Wording {
    if not is_blank(field.text)
        and is_wording(field, wording.terms)
        and prints(field, wording.terms, steps) {
      every step in steps { allows_step(field, step) }
    }
  } by {
    if field.importance is not :protected {
      only_given_changes(field, words_of(field).size, wording.terms)
    }
  }
}

spec fn allows_term(field: Field, term: Term) -> Bool {
  if term.abbreviation is some(used) and not field.abbreviations.has(used) { return false }
  seam = term.seam else return true
  rules.may_split(field) and printed_words(field).has(seam.word) and term.abbreviation is none
}

proof fn only_given_changes(field: Field, count: Int, terms: [Term]) {
  require 0 <= count <= words_of(field).size, spells(field, count, field.abbreviations, terms)
  decreases count
  claim every term in terms { allows_term(field, term) }

  if count > 0 and rules.may_split(field) {
    spec word = printed_words(field)[count - 1]
    pieces_name_their_word(word, rules.word_marks(field, count - 1), word.size)
  }

  prove every done in 0..count {
    every cut in 0..=terms.size {
      if spells(field, done, field.abbreviations, terms[..cut]) {
        every term in terms[..cut] { allows_term(field, term) }
      }
    }
  } by {
    only_given_changes(field, done, terms[..cut])
  }
}

proof fn pieces_name_their_word(word: [u8], marks: [Bool], end: Int) {
  require 0 <= end <= word.size
  decreases end
  claim every piece in pieces_before(word, marks, end) {
    piece.abbreviation is none and if piece.seam is some(seam) { seam.word == word } else { true }
  }

  if end > 0 {
    pieces_name_their_word(word, marks, piece_start(word, marks, end))
  }
}
