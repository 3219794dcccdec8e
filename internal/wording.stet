// Every way to word one field with its abbreviations, before any thought of lines.
//
// The wordings share their common parts. They pass through numbered points, from 0 at the field's
// start, and item n of the list has the links that end at point n + 1.

import ../fieldfit { Abbreviation, Field }
import ./casing { cased }
import ./harms
import ./rules {
  Term, Wording, all_punctuation, as_read, ends_in, is_wording, pieces_of, short_form, short_terms,
  spells,
}
import ./spacing { Words }
import ./splitting { Piece, may_split, terms_of, with_text_as_read }
import ./word_lemmas

part wording_proofs

// A piece that leads on from a point. A word that may be split has a point at each seam.
pub data Link { from: Size, piece: Piece }

// A short form, with the index of the first word that it replaces.
data Replacement { first: Size, words: List<Text> }

// Neither side of an abbreviation can be blank.
pub fn wordings(field: Field) -> List<List<Link>> {
  require not spacing.is_blank(field.text)
  claim result.size > 0
  claim every at, point in result {
    every link in point { link.from <= at }
  }

  claim every wording: Wording {
    reads(result, wording.terms, result.size) == is_wording(field, wording.terms)
  }

  // A protected field counts as a single word, so that nothing can come between its parts.
  if field.importance is :protected {
    return [[Link { from: 0, piece: Piece { text: field.text } }]]
  }

  words = read_words(field, field.text)
  relevant = relevant_abbreviations(field)
  pieces_by_word: List<List<Piece>> = if may_split(field) {
    splitting.pieces_by_word(field)
  } else {
    words.map(word => [Piece { text: cased(field, word) }])
  }

  // Item n of `starts` is the point after the first n words.
  var points = List<List<Link>>(), starts = List<Size>()
  points.reserve(words.size)
  starts.reserve(words.size + 1)
  starts.push(0)
  for at, pieces in take pieces_by_word {
    invariant is_indexed(points, starts, field, at, relevant)

    spec before = points
    add_word(edit points, starts, field, words[..=at], pieces, relevant)
    proof stays_indexed(before, points, starts, field, at, relevant)
    starts.push(points.size)
  }

  prove every wording: Wording {
    spells(field, words.size, relevant, wording.terms)
      == spells(field, words.size, field.abbreviations, wording.terms)
  } by {
    only_matches_matter(field, words.size, relevant, field.abbreviations, wording.terms)
  }

  points
}

// Adds the point after the last of the words, which its pieces and each short form of it lead to.
fn add_word(
  edit points: List<List<Link>>,
  starts: [Size],
  field: Field,
  words: [Text],
  take pieces: List<Piece>,
  abbreviations: [Abbreviation],
) {
  proved require 0 < words.size <= rules.words_of(field).size
    and words == rules.words_of(field)[..words.size]
    and terms_of(pieces) == pieces_of(field, words.size - 1)
    and is_indexed(points, starts, field, words.size - 1, abbreviations)
  claim is_extended(old points, points) and points.size > old points.size
  claim every wording: Wording {
    reads(points, wording.terms, points.size)
      == spells(field, words.size, abbreviations, wording.terms)
  }

  spec before = points
  var endings: List<Link> = [add_path(edit points, starts[words.size - 1], pieces)]
  for at, abbreviation in abbreviations {
    invariant every wording: Wording {
      arrives(points, wording.terms, endings)
        == ends_well(before, starts, field, abbreviations[..at], wording.terms)
    }

    proof one_more_abbreviation(before, starts, field, abbreviations[..=at])
    short = replace_ending(field, words, abbreviation) else continue
    spec shorter = points
    ending = add_path(edit points, starts[short.first], short_pieces(short.words, abbreviation))
    proof paths_are_kept(before, shorter)
    proof one_more_ending(shorter, points, endings, ending)
    endings.push(ending)
  }

  points.push(endings)
}

// A short form is never split.
fn short_pieces(short: [Text], abbreviation: Abbreviation) -> List<Piece> {
  claim terms_of(result) == short_terms(short, abbreviation)

  var pieces = short.map(text => Piece { text })
  pieces[0].abbreviation = abbreviation
  pieces
}

// Adds a point after each of the pieces but the last, and returns that one.
fn add_path(edit points: List<List<Link>>, from: Size, take pieces: List<Piece>) -> Link {
  proved require from <= points.size
  claim is_extended(old points, points) and result.from <= points.size
  claim every wording: Wording {
    arrives(points, wording.terms, [result])
      == continues(old points, wording.terms, from, terms_of(old pieces))
  }

  spec before = points
  spec path = terms_of(pieces)
  last = pieces.pop() else panic("a word has no pieces")
  var point = from
  for at, piece in take pieces {
    invariant every wording: Wording {
      reads(points, wording.terms, point) == continues(before, wording.terms, from, path[..at])
    }

    link = Link { from: point, piece }
    proof new_point_is_read(points, [link])
    proof one_more_term(before, from, path[..=at])
    points.push([link])
    point = points.size
  }

  proof one_more_term(before, from, path)
  Link { from: point, piece: last }
}

// Whether the terms are the pieces along a path from the field's start to that point.
pub spec fn reads(points: [List<Link>], terms: [Term], at: Int) -> Bool {
  last = terms.last() else return at == 0
  0 < at <= points.size and any link in points[at - 1] {
    link.from < at and link.term() == last and reads(points, terms[..terms.size - 1], link.from)
  }
}

pub spec fn Link.term(self) -> Term { @piece.term() }

// Callers often pass a whole postal table, of which little applies to one field.
fn relevant_abbreviations(field: Field) -> List<Abbreviation> {
  spec words = rules.words_of(field)
  claim every used in result { field.abbreviations.has(used) }
  claim every used in field.abbreviations {
    every count in 0..=words.size {
      if short_form(field, words[..count], used) is not none { result.has(used) }
    }
  }

  prove every used in field.abbreviations {
    every count in 0..=words.size {
      if short_form(field, words[..count], used) is not none {
        every word in rules.words_in(as_read(field, used.long)) {
          as_read(field, field.text).contains(word)
        }
      }
    }
  } by {
    match_might_occur(field, count, used)
  }

  if field.abbreviations.is_empty() { return [] }
  with_text_as_read(field, field.text, text => field.abbreviations.filter(each => {
    with_text_as_read(field, each.long, long => might_occur(long, text))
  }))
}

fn might_occur(phrase: Str, text: Str) -> Bool {
  claim result == every word in rules.words_in(phrase) { text.bytes.contains(word) }

  Words { rest: phrase }.all(word => text.contains(word))
}

// Returns none unless the words end with the long form. Punctuation around that is kept.
fn replace_ending(field: Field, words: [Text], abbreviation: Abbreviation) -> Replacement? {
  spec long_size = rules.words_in(as_read(field, abbreviation.long)).size
  claim if long_size > 0 {
    if result is some(found) {
      found.first == words.size - long_size
        and short_form(field, words, abbreviation) is some(expected)
        and found.words == expected
    } else {
      short_form(field, words, abbreviation) is none
    }
  }

  long = read_words(field, abbreviation.long)
  first = try Size.of(words.size - long.size)
  ending = words[first..].join(" ")
  (before, rest) = ending.cut_text(long.join(" "))
  after = try rest
  if not is_punctuation(before) or not is_punctuation(after) { return none }

  short = read_words(field, abbreviation.short).join(" ")

  // "Street." becomes "St." and not "St..".
  tail = if short.ends_with(".") { after.trim_prefix(".") } else { after }
  Replacement { first, words: words_in(cased(field, "{before}{short}{tail}")) }
}

// What may touch a phrase. Hyphens and slashes aren't here, since they make it part of a longer
// name, as in "North-West".
fn is_punctuation(text: Str) -> Bool {
  claim result == all_punctuation(text)

  for char in text.chars {
    is_quote = char is '"' | '\'' | '“' | '”' | '„' | '‘' | '’' | '«' | '»'
    if not is_quote
        and char is not ',' | ';' | ':' | '.' | '!' | '?' | '¡' | '¿' | '(' | ')' | '[' | ']' {
      return false
    }
  }

  true
}

// The words of the field's text, or of a side of one of its abbreviations.
fn read_words(field: Field, text: Str) -> List<Text> {
  claim result == rules.words_in(as_read(field, text))
  claim rules.is_blank(text) or result.size > 0

  proof harms.reading_hides_only_blanks(field, text)
  with_text_as_read(field, text, seen => words_in(seen))
}

fn words_in(text: Str) -> List<Text> {
  claim result == rules.words_in(text)
  claim rules.is_blank(text) or result.size > 0

  proof word_lemmas.only_blank_text_has_no_words(text.bytes)
  Words { rest: text }.map(word => Text(word))
}
