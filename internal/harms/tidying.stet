// Why tidying white space and hiding soft hyphens remove only blank characters. Nothing else calls
// the first proof, but README.md's promise about tidying rests on it.

part of harms

// Splitting a text into words loses only blank characters, and keeps the rest in order.
pub proof fn words_keep_all_that_shows(text: [u8]) {
  require is_utf8(text)
  decreases text.size
  claim words_in(text).flat_map(word => shown_in(word)) == shown_in(text)

  if text.size > 0 {
    spec cut = word_lemmas.first_cut(text)
    words_keep_all_that_shows(text[cut..])
    prove if is_blank(text[..cut]) { shown_in(text[..cut]).is_empty() }
  }
}

// Nor does hiding the soft hyphens lose any others.
pub proof fn reading_hides_only_blanks(field: Field, text: Str) {
  spec seen = as_read(field, text)
  claim is_utf8(seen) and shown_in(seen) == shown_in(text)
  claim is_blank(seen) == is_blank(text)
  claim has_stray_control(seen) == has_stray_control(text)

  utf8_chars_replaced(text, "\u{ad}", "", code => not is_blank_code(code))
}

spec fn shown_in(text: [u8]) -> [Int] { utf8_chars(text).filter(code => not is_blank_code(code)) }
