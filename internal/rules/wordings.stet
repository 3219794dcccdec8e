// The ways to word a field, with short forms in place of some of its words.

part of rules

// A word to print, or a piece of one. The first word of a short form carries its abbreviation, and
// each piece but the first carries the seam before it.
pub spec data Term { text: List<u8>, abbreviation: Abbreviation? = none, seam: Seam? = none }

pub spec data Wording { terms: List<Term> }

// Whether the terms are one of the ways to word the field.
pub spec fn is_wording(field: Field, terms: [Term]) -> Bool {
  if field.importance is :protected { return terms == [Term { text: field.text.bytes }] }

  spells(field, words_of(field).size, field.abbreviations, terms)
}

// Whether the terms are the field's first few words in order, with only short forms in place of
// any.
pub spec fn spells(field: Field, count: Int, abbreviations: [Abbreviation], terms: [Term]) -> Bool {
  require 0 <= count <= words_of(field).size
  decreases count

  if count == 0 { return terms.is_empty() }
  pieces = pieces_of(field, count - 1)
  is_kept = ends_in(terms, pieces)
    and spells(field, count - 1, abbreviations, terms[..terms.size - pieces.size])
  is_kept or any used in abbreviations {
    short_form(field, words_of(field)[..count], used) is some(short)
      and ends_in(terms, short_terms(short, used))
      and spells(
        field,
        count - words_in(as_read(field, used.long)).size,
        abbreviations,
        terms[..terms.size - short.size],
      )
  }
}

pub spec fn ends_in(terms: [Term], ending: [Term]) -> Bool {
  start = terms.size - ending.size
  start >= 0 and every at, term in ending { terms[start + at] == term }
}

// A short form's words are whole, and the first of them has the abbreviation.
pub spec fn short_terms(words: [[u8]], used: Abbreviation) -> [Term] {
  range_list(0, words.size)
    .map(at => Term { text: words[at], abbreviation: if at == 0 { used } else { none } })
}

// The words that replace the last few of `words`, or none unless those are the long form with only
// punctuation around it. They're matched as they were written, and returned as they're printed.
pub spec fn short_form(field: Field, words: [[u8]], used: Abbreviation) -> [[u8]]? {
  opaque

  claim result is none or 0 < words_in(as_read(field, used.long)).size <= words.size

  long_words = words_in(as_read(field, used.long))
  if not (0 < long_words.size <= words.size) { return none }
  phrase = words[words.size - long_words.size..].join(" ")
  long = long_words.join(" ")
  at = first_split_index(phrase, long, 0)
  if at < 0 { return none }
  before = phrase[..at]
  after = phrase[at + long.size..]
  if not all_punctuation(before) or not all_punctuation(after) { return none }
  short = words_in(as_read(field, used.short)).join(" ")
  is_doubled = short.ends_with(".") and after.starts_with(".")
  words_in(cased(field, before + short + if is_doubled { after[1..] } else { after }))
}

pub spec fn all_punctuation(text: [u8]) -> Bool {
  every code in utf8_chars(text) {
    code is ',' | ';' | ':' | '.' | '!' | '?' | 0xa1 | 0xbf
      or code is '(' | ')' | '[' | ']'
      or code is '"' | '\'' | 0xab | 0xbb | 0x2018 | 0x2019 | 0x201c | 0x201d | 0x201e
  }
}
