// Why no line is blank, or has a control character.

part of harms

pub proof fn lines_are_printable(fields: [Field], steps: [Step]) {
  require arranges(fields, steps), every field in fields { is_valid(field) }
  claim every line in lines_of(steps) { not has_control(line) and not is_blank(line) }

  steps_are_printable(fields, steps)
  printable_steps_make_printable_lines(steps)
}

spec fn is_clean(text: [u8]) -> Bool {
  opaque

  is_utf8(text) and not has_control(text)
}

spec fn is_printable(text: [u8]) -> Bool {
  opaque

  is_clean(text) and not is_blank(text)
}

spec fn is_printable_step(step: Step) -> Bool {
  match step.placement {
    :start_line(span) | :hyphenate(span) | :extend_line(span) => is_printable(span.text)
    :close_line | :leave_open => true
  }
}

proof fn printable_steps_make_printable_lines(steps: [Step]) {
  require every step in steps { is_printable_step(step) }
  decreases steps.size
  claim every line in lines_of(steps) { is_printable(line) }

  if steps.last() is some(last) {
    spec earlier = steps[..steps.size - 1]
    printable_steps_make_printable_lines(earlier)
    if last.placement is :extend_line(span) and lines_of(earlier).last() is some(line) {
      joining_keeps_printable(line, span.text)
    }

    if lines_of(earlier).last() is some(line) { joining_keeps_printable(line, "-") }
  }
}

proof fn steps_are_printable(fields: [Field], steps: [Step]) {
  require arranges(fields, steps), every field in fields { is_valid(field) }
  decreases fields.size
  claim every step in steps { is_printable_step(step) }

  if fields.size > 0 {
    spec cut = last_cut(fields, steps)
    steps_are_printable(fields[..fields.size - 1], steps[..cut])
    placing_is_printable(fields[fields.size - 1], steps[cut..])
  }
}

proof fn placing_is_printable(field: Field, steps: [Step]) {
  require places(field, steps), is_valid(field)
  claim every step in steps { is_printable_step(step) }

  prove every wording: Wording {
    if not is_blank(field.text)
        and is_wording(field, wording.terms)
        and prints(field, wording.terms, steps) {
      every step in steps { is_printable_step(step) }
    }
  } by {
    reading_hides_only_blanks(field, field.text)
    words_are_printable(as_read(field, field.text))
    casing.keeps_words(field, as_read(field, field.text))
    words_are_printable(cased(field, as_read(field, field.text)))
    if field.importance is not :protected {
      terms_are_printable(field, words_of(field).size, wording.terms)
    }

    prove every at, step in steps { is_printable_step(step) } by {
      joining_keeps_printable(" ", wording.terms[at].text)
      if field.join is some(join) {
        joining_keeps_printable(join.separator, wording.terms[at].text)
      }
    }
  }
}

proof fn terms_are_printable(field: Field, count: Int, terms: [Term]) {
  spec words = words_of(field)

  require 0 <= count <= words.size, spells(field, count, field.abbreviations, terms)
  require is_valid(field), every word in words { is_printable(word) }
  require every word in printed_words(field) { is_printable(word) }
  decreases count

  claim every term in terms { is_printable(term.text) }

  prove every done in 0..count {
    every cut in 0..=terms.size {
      if spells(field, done, field.abbreviations, terms[..cut]) {
        every term in terms[..cut] { is_printable(term.text) }
      }
    }
  } by {
    terms_are_printable(field, done, terms[..cut])
  }

  if count > 0 and rules.may_split(field) {
    spec word = printed_words(field)[count - 1]
    pieces_are_printable(word, rules.word_marks(field, count - 1), word.size)
  }

  prove every used in field.abbreviations {
    if short_form(field, words[..count], used) is some(short) {
      every word in short { is_printable(word) }
    }
  } by {
    short_form_is_printable(field, words[..count], used)
  }
}

// Splitting a text into words takes out the control characters that are white space.
proof fn words_are_printable(text: [u8]) {
  require is_utf8(text)
  decreases text.size
  claim every word in words_in(text) { is_utf8(word) and not is_blank(word) }
  claim if not has_stray_control(text) {
    every word in words_in(text) { is_printable(word) }
  }

  if text.size > 0 {
    words_are_printable(text[word_lemmas.first_cut(text)..])
    word_has_no_break(text)
  }
}

proof fn word_has_no_break(text: [u8]) {
  decreases text.size
  claim every code in utf8_chars(text[..word_size(text)]) {
    not is_white_space(code) or code is 0xa0 | 0x2007 | 0x202f
  }

  if word_size(text) > 0 { word_has_no_break(after_first(text)) }
}

proof fn pieces_are_printable(word: [u8], marks: [Bool], end: Int) {
  require is_printable(word), end == word.size or seam_at(word, marks, end) is not none
  decreases end
  claim every piece in pieces_before(word, marks, end) { is_printable(piece.text) }

  spec start = piece_start(word, marks, end)
  if start > 0 {
    pieces_are_printable(word, marks, start)
    seam_is_between_shown(word, marks, start)
  }

  if end < word.size { seam_is_between_shown(word, marks, end) }
  cutting_keeps_clean(word[..end], start)

  // The piece is the whole word, or has a character that shows beside a seam.
  prove not is_blank(word[start..end])
}

// So no piece of a word is blank.
proof fn seam_is_between_shown(word: [u8], marks: [Bool], at: Int) {
  require seam_at(word, marks, at) is not none
  claim word.is_boundary(at) and not is_blank(word[..at])
  claim first_code(word[at..]) is some(code) and not is_blank_code(code)

  spec previous = rules.character_start(word, at - 1)
  if base_at(word, at) is some(char) { no_blank_is_a_letter(char) }
  if base_at(word, at - 1) is some(char) { no_blank_is_a_letter(char) }
  utf8_chars_cut(word, at)
  utf8_chars_cut(word[..at], previous)
  prove first_code(word[previous..]) is some(code) and not is_blank_code(code)
  prove first_code(word[..at][previous..]) == first_code(word[previous..])
}

proof fn no_blank_is_a_letter(char: Char) {
  claim if is_blank_code(Int(char)) { not rules.is_letter(char) and not rules.is_digit(char) }
}

proof fn short_form_is_printable(field: Field, words: [[u8]], used: Abbreviation) {
  require every word in words { is_printable(word) }, not has_stray_control(used.short)
  claim if short_form(field, words, used) is some(short) {
    (is_blank(used.short) or short.size > 0) and every word in short { is_printable(word) }
  }

  if short_form(field, words, used) is not none {
    spec long = words_in(as_read(field, used.long)).join(" ")
    spec ending = words[words.size - words_in(as_read(field, used.long)).size..]
    spec phrase = ending.join(" ")
    spec at = first_split_index(phrase, long, 0)
    phrase_is_printable(ending)
    reading_hides_only_blanks(field, used.short)
    words_are_printable(as_read(field, used.short))
    word_lemmas.only_blank_text_has_no_words(as_read(field, used.short))
    spec short = words_in(as_read(field, used.short)).join(" ")
    spec after = phrase[at + long.size..]
    wrapped_words_are_printable(field, phrase[..at], short, after)
    if after.starts_with(".") {
      cutting_keeps_clean(after, 1)
      wrapped_words_are_printable(field, phrase[..at], short, after[1..])
    }
  }
}

proof fn wrapped_words_are_printable(field: Field, before: [u8], middle: [u8], after: [u8]) {
  require is_clean(before), is_clean(middle), is_clean(after)

  spec whole = cased(field, before + middle + after)
  claim every word in words_in(whole) { is_printable(word) }
  claim is_blank(middle) or words_in(whole).size > 0

  casing.keeps_words(field, before + middle + after)
  words_are_printable(whole)
  word_lemmas.only_blank_text_has_no_words(whole)
}

proof fn phrase_is_printable(words: [[u8]]) {
  require every word in words { is_printable(word) }
  decreases words.size
  claim is_clean(words.join(" ")) and (words.is_empty() or not is_blank(words.join(" ")))

  if words.size > 1 {
    spec earlier = words[..words.size - 1]
    phrase_is_printable(earlier)
    joining_keeps_printable(earlier.join(" ") + " ", words[words.size - 1])
  }
}

proof fn joining_keeps_printable(left: [u8], right: [u8]) {
  require is_clean(left), is_clean(right)
  claim is_clean(left + right)
  claim is_blank(left + right) == (is_blank(left) and is_blank(right))
}

proof fn cutting_keeps_clean(text: [u8], at: Int) {
  require is_clean(text), text.is_boundary(at)
  claim is_clean(text[..at]) and is_clean(text[at..])

  utf8_chars_cut(text, at)
}
