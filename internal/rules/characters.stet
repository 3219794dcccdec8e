// Characters as a reader sees them.

part of rules

// Counts them as a reader sees them.
spec fn characters_in(word: [u8]) -> Int {
  if is_text(word) { unicode.grapheme_count(word) } else { 0 }
}

// Where the character, as a reader sees it, that has the byte at that index starts.
pub spec fn character_start(word: Str, at: Int) -> Int {
  decreases max(at, 0)
  claim 0 <= result <= max(at, 0) and word.is_boundary(result)

  if at <= 0 { return 0 }
  start = character_start(word, at - 1)
  if start + unicode.first_grapheme_size(word[start..]) == at { at } else { start }
}

// The first code point of the character that has the byte at that index. Any others are accents.
pub spec fn base_at(word: Str, at: Int) -> Char? {
  if 0 <= at < word.size { first_char(word[character_start(word, at)..]) } else { none }
}

spec fn first_char(text: Str) -> Char? { text.char_list().first() }

// Whether the bytes can be used as a Str, as any word of a Text can.
spec fn is_text(bytes: [u8]) -> Bool { is_utf8(bytes) and bytes.size <= 1 << 48 }
