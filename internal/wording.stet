// Every way to word one field with its abbreviations, before any thought of lines.
//
// The wordings share their common parts. They pass through numbered points, from 0 at the field's
// start, and item n of the list has the words that end at point n + 1.

import ../fieldfit { Abbreviation, Field }
import ./rules { all_punctuation, short_form }

part wording_proofs

// Only the first word of a short form carries its abbreviation, so that it's paid for once.
pub data Word { from: Size, text: Text, abbreviation: Abbreviation? = none }

// A short form, with the index of the first word that it replaces.
data Replacement { first: Size, words: List<Text> }

// Neither side of an abbreviation can be blank.
pub fn wordings(field: Field) -> List<List<Word>> {
  require not field.text.is_blank()
  claim result.size > 0
  claim every point in result {
    every each in point { is_permitted(field, each) }
  }

  // A protected field counts as a single word, so that nothing can come between its parts.
  if field.importance is :protected { return [[Word { from: 0, text: field.text }]] }

  words = words_of(field.text)

  relevant = relevant_abbreviations(field)
  var points = List<List<Word>>(), starts = List<Size>()
  for at, word in words {
    starts.push(points.size)
    var endings: List<Word> = [Word { from: points.size, text: word }]
    for abbreviation in relevant {
      invariant every each in endings { is_permitted(field, each) }

      short = replace_ending(words[..=at], abbreviation) else continue
      var next = Word { from: starts[short.first], text: short.words[0], abbreviation }
      for text in short.words[1..] {
        invariant every point in points {
          every each in point { is_permitted(field, each) }
        }

        points.push([next])
        next = Word { from: points.size, text }
      }

      endings.push(next)
    }

    points.push(endings)
  }

  points
}

pub spec fn is_permitted(field: Field, word: Word) -> Bool {
  if field.importance is :protected {
    return word.text == field.text and word.from == 0 and word.abbreviation is none
  }

  if word.abbreviation is some(used) { field.abbreviations.has(used) } else { true }
}

// Callers often pass a whole postal table, of which little applies to one field.
fn relevant_abbreviations(field: Field) -> List<Abbreviation> {
  spec words = field.text.word_list()
  claim every used in result { field.abbreviations.has(used) }
  claim every used in field.abbreviations {
    every count in 0..=words.size {
      if short_form(words[..count], used) is not none { result.has(used) }
    }
  }

  prove every used in field.abbreviations {
    every count in 0..=words.size {
      if short_form(words[..count], used) is not none {
        every word in used.long.word_list() { field.text.bytes.contains(word) }
      }
    }
  } by {
    match_might_occur(field.text, count, used)
  }

  field.abbreviations.filter(each => might_occur(each.long, field.text))
}

fn might_occur(phrase: Str, text: Str) -> Bool {
  claim result == every word in phrase.word_list() { text.bytes.contains(word) }

  phrase.words().all(word => text.contains(word))
}

// Returns none unless the words end with the long form. Punctuation around that is kept.
fn replace_ending(words: [Text], abbreviation: Abbreviation) -> Replacement? {
  spec long_size = abbreviation.long.word_list().size
  claim if long_size > 0 {
    if result is some(short) {
      short.first == words.size - long_size
        and short_form(words, abbreviation) is some(expected)
        and short.words == expected
    } else {
      short_form(words, abbreviation) is none
    }
  }

  long = words_of(abbreviation.long)
  first = try Size.of(words.size - long.size)
  ending = words[first..].join(" ")
  (before, rest) = ending.cut_text(long.join(" "))
  after = try rest
  if not is_punctuation(before) or not is_punctuation(after) { return none }

  // "Street." becomes "St." and not "St..".
  tail = if abbreviation.short.trim().ends_with(".") { after.trim_prefix(".") } else { after }
  Replacement { first, words: words_of("{before}{abbreviation.short.trim()}{tail}") }
}

// What may touch a phrase. Hyphens and slashes aren't here, since they make it part of a longer
// name, as in "North-West".
fn is_punctuation(text: Str) -> Bool {
  claim result == all_punctuation(text)

  for char in text.chars {
    is_quote = char is '"' | '\'' | '“' | '”' | '„' | '‘' | '’' | '«' | '»'
    if not is_quote
        and char is not ',' | ';' | ':' | '.' | '!' | '?' | '¡' | '¿' | '(' | ')' | '[' | ']' {
      return false
    }
  }

  true
}

// A no-break space doesn't end a word.
fn words_of(text: Str) -> List<Text> {
  claim result == text.word_list()
  claim text.is_blank() or result.size > 0

  proof wordless_text_is_blank(text.bytes)
  text.words().map(word => Text(word))
}

proof fn wordless_text_is_blank(text: [u8]) {
  decreases text.size
  claim if text.word_list().is_empty() {
    every code in utf8_chars(text) { is_blank_char(code) }
  }

  if text.size > 0 { wordless_text_is_blank(text[1..]) }
}
