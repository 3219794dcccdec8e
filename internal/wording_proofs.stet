// Why the points have every wording of a field, and no other.

part of wording

// An abbreviation that matches anywhere has each word of its long form somewhere in the text.
proof fn match_might_occur(text: [u8], count: Int, used: Abbreviation) {
  require 0 <= count <= text.word_list().size
  require short_form(text.word_list()[..count], used) is not none

  spec long = used.long.word_list()
  spec phrase = text.word_list()[count - long.size..count]
  claim every word in long { text.contains(word) } by {
    words_are_within(text)
    words_are_within(used.long)
    prove text.word_list()[..count][count - long.size..] == phrase
    prove phrase.join(" ").contains(long.join(" "))
    joined_has_part(long, word)
    contains_inner(phrase.join(" "), long.join(" "), word)
    word_is_in_one_part(phrase, word)
    if phrase.first_where(each => each.contains(word)) is some(each) {
      contains_inner(text, each, word)
    }
  }
}

proof fn words_are_within(text: [u8]) {
  decreases text.size
  claim every word in text.word_list() { word.size > 0 and text.contains(word) }

  spec start = text.word_start(0)
  if start < text.size {
    spec end = text.word_end(start + 1)
    words_are_within(text[end..])
    prove appears_at(text, text[start..end], start)
    prove appears_at(text, text[end..], end)
    prove every word in text[end..].word_list() { text.contains(word) } by {
      contains_inner(text, text[end..], word)
    }
  }
}

proof fn joined_has_part(parts: [[u8]], part: [u8]) {
  require parts.has(part)
  decreases parts.size
  claim parts.join(" ").contains(part)

  spec whole = parts.join(" ")
  if parts[parts.size - 1] == part {
    prove appears_at(whole, part, whole.size - part.size)
  } else {
    spec earlier = parts[..parts.size - 1]
    joined_has_part(earlier, part)
    prove appears_at(whole, earlier.join(" "), 0)
    contains_inner(whole, earlier.join(" "), part)
  }
}

proof fn word_is_in_one_part(parts: [[u8]], word: [u8]) {
  require word.size > 0, not word.has(' '), parts.join(" ").contains(word)
  decreases parts.size
  claim any each in parts { each.contains(word) }

  if parts.size > 1 {
    spec earlier = parts[..parts.size - 1]
    word_is_on_one_side(earlier.join(" "), parts[parts.size - 1], word)
    if earlier.join(" ").contains(word) { word_is_in_one_part(earlier, word) }
  }
}

proof fn word_is_on_one_side(left: [u8], right: [u8], word: [u8]) {
  require not word.has(' '), (left + " " + right).contains(word)
  claim left.contains(word) or right.contains(word)

  prove every at: Int {
    if appears_at(left + " " + right, word, at) {
      appears_at(left, word, at) or appears_at(right, word, at - left.size - 1)
    }
  } by {
    if at <= left.size < at + word.size { prove word[left.size - at] == ' ' }
  }
}

proof fn contains_inner(outer: [u8], middle: [u8], inner: [u8]) {
  require outer.contains(middle), middle.contains(inner)
  claim outer.contains(inner)

  prove every i in 0..=outer.size {
    every j in 0..=middle.size {
      if appears_at(outer, middle, i) and appears_at(middle, inner, j) {
        appears_at(outer, inner, i + j)
      }
    }
  }
}
