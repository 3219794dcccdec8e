// Why no letter is printed in a case that its field didn't ask for. Nothing calls the first
// proof, but README.md's promises about capitals rest on it.

part of harms

// Every word, piece of a word and short form that a field can print is in the right case.
pub proof fn case_is_as_asked(field: Field, terms: [Term]) {
  require is_valid(field), is_wording(field, terms)
  claim every term in terms { has_right_case(field, term.text) }

  if field.importance is not :protected {
    spec text = as_read(field, field.text)
    reading_hides_only_blanks(field, field.text)
    words_are_printable(text)
    cased_words_have_case(field, text)
    casing.keeps_words(field, text)
    spelling_keeps_case(field, words_of(field).size, terms)
  }
}

spec fn has_right_case(field: Field, text: [u8]) -> Bool {
  opaque

  is_utf8(text) and every code in utf8_chars(text) { is_right_case(field, code) }
}

// In capitals, nothing is left that has a capital. Otherwise, all that shows is as it was written.
spec fn is_right_case(field: Field, code: Int) -> Bool {
  if field.in_capitals and field.importance is not :protected {
    return forms.apply_mapping(:upper, [code]) == [code]
  }

  is_blank_code(code)
    or utf8_chars(field.text).has(code)
    or any used in field.abbreviations { utf8_chars(used.short).has(code) }
}

proof fn spelling_keeps_case(field: Field, count: Int, terms: [Term]) {
  spec words = words_of(field)

  require 0 <= count <= words.size, spells(field, count, field.abbreviations, terms)
  require is_valid(field), every word in words { is_printable(word) }
  require every word in printed_words(field) { has_right_case(field, word) }
  decreases count

  claim every term in terms { has_right_case(field, term.text) }

  prove every done in 0..count {
    every cut in 0..=terms.size {
      if spells(field, done, field.abbreviations, terms[..cut]) {
        every term in terms[..cut] { has_right_case(field, term.text) }
      }
    }
  } by {
    spelling_keeps_case(field, done, terms[..cut])
  }

  if count > 0 and rules.may_split(field) {
    spec word = printed_words(field)[count - 1]
    pieces_keep_case(field, word, rules.word_marks(field, count - 1), word.size)
  }

  prove every used in field.abbreviations {
    if short_form(field, words[..count], used) is some(short) {
      every word in short { has_right_case(field, word) }
    }
  } by {
    short_form_has_case(field, words[..count], used)
  }
}

proof fn pieces_keep_case(field: Field, word: [u8], marks: [Bool], end: Int) {
  require has_right_case(field, word), 0 <= end <= word.size, word.is_boundary(end)
  decreases end
  claim every piece in pieces_before(word, marks, end) { has_right_case(field, piece.text) }

  if end > 0 {
    spec start = piece_start(word, marks, end)
    pieces_keep_case(field, word, marks, start)
    cutting_keeps_case(field, word[..end], start)
  }
}

proof fn short_form_has_case(field: Field, words: [[u8]], used: Abbreviation) {
  require field.abbreviations.has(used)
  require every word in words {
    is_utf8(word) and (rules.prints_capitals(field) or has_right_case(field, word))
  }

  claim if short_form(field, words, used) is some(short) {
    every word in short { has_right_case(field, word) }
  }

  if short_form(field, words, used) is not none {
    spec long_words = words_in(as_read(field, used.long))
    spec long = long_words.join(" ")
    spec ending = words[words.size - long_words.size..]
    spec phrase = ending.join(" ")
    spec at = first_split_index(phrase, long, 0)
    spec short_words = words_in(as_read(field, used.short))
    spec short = short_words.join(" ")
    spec after = phrase[at + long.size..]
    reading_hides_only_blanks(field, used.short)
    words_are_printable(as_read(field, used.short))
    phrase_keeps_case(field, ending)
    phrase_keeps_case(field, short_words)
    if not rules.prints_capitals(field) {
      words_keep_case(field, as_read(field, used.short))
      cutting_keeps_case(field, phrase, at)
      cutting_keeps_case(field, phrase, at + long.size)
      if after.starts_with(".") { cutting_keeps_case(field, after, 1) }
    }

    cased_words_have_case(field, phrase[..at] + short + after)
    if after.starts_with(".") {
      cased_words_have_case(field, phrase[..at] + short + after[1..])
    }
  }
}

proof fn cased_words_have_case(field: Field, text: [u8]) {
  require is_utf8(text), rules.prints_capitals(field) or has_right_case(field, text)
  claim every word in words_in(cased(field, text)) { has_right_case(field, word) }

  casing.capitals_keep_kinds(text)
  words_keep_case(field, cased(field, text))
}

proof fn words_keep_case(field: Field, text: [u8]) {
  require has_right_case(field, text)
  decreases text.size
  claim every word in words_in(text) { has_right_case(field, word) }

  if text.size > 0 { words_keep_case(field, text[word_lemmas.first_cut(text)..]) }
}

proof fn phrase_keeps_case(field: Field, words: [[u8]]) {
  require every word in words { is_utf8(word) }
  decreases words.size
  claim is_utf8(words.join(" "))
  claim if not rules.prints_capitals(field)
      and every word in words { has_right_case(field, word) } {
    has_right_case(field, words.join(" "))
  }

  if words.size > 1 { phrase_keeps_case(field, words[..words.size - 1]) }
}

proof fn cutting_keeps_case(field: Field, text: [u8], at: Int) {
  require has_right_case(field, text), text.is_boundary(at)
  claim has_right_case(field, text[..at]) and has_right_case(field, text[at..])

  utf8_chars_cut(text, at)
}
