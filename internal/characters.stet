// Lemmas that follow a text's characters into its words, and from there to the lines.

import ../fieldfit { Abbreviation, Field }
import ./graph { Step }
import ./rules {
  Term, Wording, arranges, has_control, has_stray_control, is_valid, is_wording, last_cut, lines_of,
  places, prints, short_form, spells,
}

// Splitting a text into words takes out the control characters that are white space, and no others.
pub proof fn words_keep_stray_controls(text: [u8]) {
  require is_utf8(text)
  decreases text.size
  claim every word in text.word_list() { is_utf8(word) }
  claim has_stray_control(text) == any word in text.word_list() { has_control(word) }

  spec start = text.word_start(0)
  prove start == 0 or text[start - 1] < 128
  utf8_chars_cut(text, start)
  spaces_are_not_stray(text[..start])
  if start < text.size {
    spec end = text.word_end(start + 1)
    utf8_chars_cut(text[start..], end - start)
    word_has_no_space(text[start..end])
    words_keep_stray_controls(text[end..])

    // The text is white space, its first word, and the rest.
    prove text.word_list() == [text[start..end]] + text[end..].word_list()
  }
}

proof fn spaces_are_not_stray(text: [u8]) {
  require every byte in text { byte is ' ' | '\t' | '\n' | '\r' | 12 }
  decreases text.size
  claim not has_stray_control(text)

  if text.size > 0 { spaces_are_not_stray(text[1..]) }
}

proof fn word_has_no_space(word: [u8]) {
  require every byte in word { byte is not ' ' | '\t' | '\n' | '\r' | 12 }
  decreases word.size
  claim every code in utf8_chars(word) { code is not ' ' | '\t' | '\n' | '\r' | 12 }

  if word.size > 0 and utf8_whole(word, 0) { word_has_no_space(word[utf8_width(word[0])..]) }
}

pub proof fn wordless_text_is_blank(text: [u8]) {
  decreases text.size
  claim if text.word_list().is_empty() {
    every code in utf8_chars(text) { is_blank_char(code) }
  }

  if text.size > 0 { wordless_text_is_blank(text[1..]) }
}

spec fn is_clean(text: [u8]) -> Bool {
  opaque

  is_utf8(text) and not has_control(text)
}

spec fn is_clean_step(step: Step) -> Bool {
  match step.placement {
    :start_line(piece) | :extend_line(piece) => is_clean(piece.text)
    :close_line | :nothing => true
  }
}

pub proof fn no_control_is_printed(fields: [Field], steps: [Step]) {
  require arranges(fields, steps), every field in fields { is_valid(field) }
  claim every line in lines_of(steps) { not has_control(line) }

  steps_are_clean(fields, steps)
  lines_are_clean(steps)
}

proof fn lines_are_clean(steps: [Step]) {
  require every step in steps { is_clean_step(step) }
  decreases steps.size
  claim every line in lines_of(steps) { is_clean(line) }

  if steps.last() is some(last) {
    spec earlier = steps[..steps.size - 1]
    lines_are_clean(earlier)
    if last.placement is :extend_line(piece) and lines_of(earlier).last() is some(line) {
      joining_keeps_clean(line, piece.text)
    }
  }
}

proof fn steps_are_clean(fields: [Field], steps: [Step]) {
  require arranges(fields, steps), every field in fields { is_valid(field) }
  decreases fields.size
  claim every step in steps { is_clean_step(step) }

  if fields.size > 0 {
    spec cut = last_cut(fields, steps)
    steps_are_clean(fields[..fields.size - 1], steps[..cut])
    placing_is_clean(fields[fields.size - 1], steps[cut..])
  }
}

proof fn placing_is_clean(field: Field, steps: [Step]) {
  require places(field, steps), is_valid(field)
  claim every step in steps { is_clean_step(step) }

  prove every wording: Wording {
    if not field.text.is_blank()
        and is_wording(field, wording.terms)
        and prints(field, wording.terms, steps) {
      every step in steps { is_clean_step(step) }
    }
  } by {
    words_keep_stray_controls(field.text)
    if field.importance is not :protected {
      terms_are_clean(field.text.word_list(), field.abbreviations, wording.terms)
    }
  }
}

proof fn terms_are_clean(words: [[u8]], abbreviations: [Abbreviation], terms: [Term]) {
  require spells(words, abbreviations, terms), every word in words { is_clean(word) }
  require every used in abbreviations { not has_stray_control(used.short) }
  decreases words.size
  claim every term in terms { is_clean(term.text) }

  prove every count in 0..words.size {
    every cut in 0..=terms.size {
      if spells(words[..count], abbreviations, terms[..cut]) {
        every term in terms[..cut] { is_clean(term.text) }
      }
    }
  } by {
    terms_are_clean(words[..count], abbreviations, terms[..cut])
  }

  prove every used in abbreviations {
    if short_form(words, used) is some(short) {
      every word in short { is_clean(word) }
    }
  } by {
    short_form_is_clean(words, used)
  }
}

proof fn short_form_is_clean(words: [[u8]], used: Abbreviation) {
  require every word in words { is_clean(word) }, not has_stray_control(used.short)
  claim if short_form(words, used) is some(short) {
    every word in short { is_clean(word) }
  }

  if short_form(words, used) is not none {
    spec long = used.long.word_list().join(" ")
    spec ending = words[words.size - used.long.word_list().size..]
    spec phrase = ending.join(" ")
    spec at = first_split_index(phrase, long, 0)
    phrase_is_clean(ending)
    spec after = phrase[at + long.size..]
    wrapped_words_are_clean(phrase[..at], used.short.bytes.trim(), after)
    if after.starts_with(".") { cutting_keeps_clean(after, 1) }
  }
}

proof fn wrapped_words_are_clean(before: [u8], middle: [u8], after: [u8]) {
  require is_clean(before), is_utf8(middle), not has_stray_control(middle), is_clean(after)
  claim every word in (before + middle + after).word_list() { is_clean(word) }

  words_keep_stray_controls(before + middle + after)
}

proof fn phrase_is_clean(words: [[u8]]) {
  require every word in words { is_clean(word) }
  decreases words.size
  claim is_clean(words.join(" "))

  if words.size > 1 {
    spec earlier = words[..words.size - 1]
    phrase_is_clean(earlier)
    joining_keeps_clean(earlier.join(" "), " ")
  }
}

proof fn joining_keeps_clean(left: [u8], right: [u8]) {
  require is_clean(left), is_clean(right)
  claim is_clean(left + right)
}

proof fn cutting_keeps_clean(text: [u8], at: Int) {
  require is_clean(text), text.is_boundary(at)
  claim is_clean(text[..at]) and is_clean(text[at..])

  utf8_chars_cut(text, at)
}
