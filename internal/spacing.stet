// Finds the words in a text, whatever white space it was typed or pasted with.

import unicode
import ./rules { tails_in, word_size, words_in }
import ./validation { is_control }
import ./word_lemmas

// Yields the words of `rest`, apart from those that are blank.
pub data Words { rest: Str }

pub Words is Iterator {
  fn next(edit self) -> Str? {
    claim if result is some(word) {
      (old self).remaining() == [word.bytes] + @remaining()
    } else {
      (old self).remaining().is_empty() and @remaining().is_empty()
    }

    claim if result is some(word) {
      word.size > 0 and tails_in(old @rest) == [word.size + @rest.size] + tails_in(@rest)
    }

    while not @rest.is_empty() {
      // Skipping a blank part leaves the same words, in the same places.
      invariant @remaining() == (old self).remaining() and tails_in(@rest) == tails_in(old @rest)
      decreases @rest.size

      size = first_part_size(@rest)
      part = @rest[..size]
      @rest = @rest[size..]
      if not is_blank(part) { return part }
    }

    none
  }
}

pub spec fn Words.remaining(self) -> [[u8]] { words_in(@rest) }

// The bytes in the word that starts the text, or in its first character if that's white space.
fn first_part_size(text: Str) -> Size {
  require not text.is_empty()
  claim result == word_lemmas.first_cut(text)

  var size: Size = 0, at: Size = 0
  for char in text.chars {
    invariant at == text.size - _rest.size and size <= at and (at == 0) == (size == 0)
    invariant at == 0 or not rules.is_white_space(utf8_point(text, 0))
    invariant word_size(text) == if word_size(_rest) > 0 { at + word_size(_rest) } else { size }

    // Without this, the second invariant takes a long search.
    prove at > 0 or Int(char) == utf8_point(text, 0)
    at += char.utf8_size()
    if not char.is_space() {
      size = at
      continue
    }

    if size == 0 { return at }

    // A no-break space only joins the word once more of the word follows.
    if char is not '\u{a0}' | '\u{2007}' | '\u{202f}' { break }
  }

  size
}

// Whether nothing in the text would show. `Str.is_blank` leaves out most invisible characters.
pub fn is_blank(text: Str) -> Bool {
  claim result == rules.is_blank(text)

  // This settles nearly every word and abbreviation without decoding it.
  if text.get(0) is some('!'..='~') { return false }
  for char in text.chars {
    if not is_blank_character(char) { return false }
  }

  true
}

pub fn is_blank_character(char: Char) -> Bool {
  claim result == rules.is_blank_code(Int(char))

  char.is_space() or unicode.is_default_ignorable(char) and not is_control(char)
}
