// Why capitals change nothing about a text but its letters.

part of casing

// Putting a text in capitals puts each of its words in capitals, and adds, loses or merges none.
pub proof fn keeps_words(field: Field, text: [u8]) {
  require is_utf8(text)

  spec printed = rules.cased(field, text)
  claim is_utf8(printed) and is_blank(printed) == is_blank(text)
  claim has_stray_control(printed) == has_stray_control(text)
  claim words_in(printed) == words_in(text).map(word => rules.cased(field, word))

  capitals_keep_kinds(text)
  capitals_keep_words(text)
}

proof fn capitals_keep_words(text: [u8]) {
  require is_utf8(text)
  decreases text.size
  claim words_in(capitals_of(text)) == words_in(text).map(word => capitals_of(word))

  capitals_keep_kinds(text)
  if text.size > 0 {
    spec cut = word_lemmas.first_cut(text)
    spec head = capitals_of(text[..cut])
    capitals_keep_words(text[cut..])
    capitals_are_cut(text, cut)
    capitals_keep_kinds(text[..cut])
    capitals_keep_word_size(text)
    first_capital(text)
    prove word_lemmas.first_cut(capitals_of(text)) == head.size
    prove capitals_of(text)[..head.size] == head
    prove capitals_of(text)[head.size..] == capitals_of(text[cut..])
  }
}

proof fn capitals_keep_word_size(text: [u8]) {
  require is_utf8(text)
  decreases text.size
  claim word_size(capitals_of(text)) == capitals_of(text[..word_size(text)]).size

  if text.size > 0 {
    spec width = utf8_width(text[0])
    spec rest = text[width..]
    first_capital(text)
    capitals_keep_word_size(rest)
    word_lemmas.word_ends_between_characters(rest)
    capitals_keep_kinds(rest[..word_size(rest)])
    capitals_are_joined(text[..width], rest[..word_size(rest)])
    if not is_white_space(utf8_point(text, 0)) {
      word_goes_on(capitals_of(text[..width]), capitals_of(rest))
    }
  }
}

proof fn word_goes_on(start: [u8], rest: [u8]) {
  require is_utf8(start), every code in utf8_chars(start) { not is_white_space(code) }
  decreases start.size
  claim word_size(start + rest) == start.size + word_size(rest)

  if start.size > 0 { word_goes_on(after_first(start), rest) }
}

// White space is its own capital, and nothing else has any in its capital.
proof fn first_capital(text: [u8]) {
  require is_utf8(text), text.size > 0

  spec width = utf8_width(text[0])
  spec capital = capitals_of(text[..width])
  claim is_utf8(text[..width]) and is_utf8(capital) and capital.size > 0
  claim capitals_of(text) == capital + capitals_of(text[width..])
  claim if is_white_space(utf8_point(text, 0)) {
    capital == text[..width] and first_code(capitals_of(text)) == first_code(text)
  } else {
    (every code in utf8_chars(capital) { not is_white_space(code) })
      and first_code(capitals_of(text)) is some(code)
      and not is_white_space(code)
  }

  utf8_chars_cut(text, width)
  capitals_are_cut(text, width)
  capitals_keep_kinds(text[..width])
  every_capital_is_harmless(utf8_point(text, 0))
  utf8_back(capital, text[..width])
  utf8_rest(capital)
  prove first_code(capitals_of(text)) == first_code(capital)
}

proof fn capitals_are_cut(text: [u8], at: Int) {
  require is_utf8(text), 0 <= at <= text.size, is_utf8(text[..at]), is_utf8(text[at..])
  claim capitals_of(text) == capitals_of(text[..at]) + capitals_of(text[at..])

  capitals_are_joined(text[..at], text[at..])
}

proof fn capitals_are_joined(left: [u8], right: [u8]) {
  require is_utf8(left), is_utf8(right)
  claim capitals_of(left + right) == capitals_of(left) + capitals_of(right)

  capitals_are_decoded(left)
  capitals_are_decoded(right)
  capitals_are_decoded(left + right)
  codes_are_joined(utf8_chars(left), utf8_chars(right))
  utf8_back(capitals_of(left + right), capitals_of(left) + capitals_of(right))
}

proof fn codes_are_joined(left: [Int], right: [Int]) {
  decreases left.size
  claim capital_codes(left + right) == capital_codes(left) + capital_codes(right)

  if left.size > 0 { codes_are_joined(left[1..], right) }
}

proof fn capitals_are_decoded(text: [u8]) {
  require is_utf8(text)
  claim is_utf8(capitals_of(text))
  claim utf8_chars(capitals_of(text)) == capital_codes(utf8_chars(text))

  forms.mapping_matches_utf8(:upper, text)
  unicode.utf8_round_trips_chars(capital_codes(utf8_chars(text)))
}

pub proof fn capitals_keep_kinds(text: [u8]) {
  require is_utf8(text)

  spec capitals = capitals_of(text)
  claim is_utf8(capitals) and utf8_chars(capitals) == capital_codes(utf8_chars(text))
  claim capitals.is_empty() == text.is_empty() and is_blank(capitals) == is_blank(text)
  claim has_stray_control(capitals) == has_stray_control(text)
  claim every code in utf8_chars(capitals) { capital_codes([code]) == [code] }

  capitals_are_decoded(text)
  unicode.utf8_decodes_to_scalars(text)
  codes_keep_kinds(utf8_chars(text))
}

proof fn codes_keep_kinds(codes: [Int]) {
  require every code in codes { unicode.is_scalar_value(code) }
  decreases codes.size

  spec capitals = capital_codes(codes)
  claim capitals.is_empty() == codes.is_empty()
  claim (every code in capitals { is_blank_code(code) })
    == every code in codes { is_blank_code(code) }
  claim (any code in capitals { is_stray(code) }) == any code in codes { is_stray(code) }
  claim every code in capitals { capital_codes([code]) == [code] }

  if codes.size > 0 {
    codes_keep_kinds(codes[1..])
    every_capital_is_harmless(codes[0])
  }
}

spec fn is_ordinary(code: Int) -> Bool { not is_blank_code(code) and not is_stray(code) }

// No blank or control character has a capital, or is part of another's, and no capital has one.
spec fn is_harmless(code: Int) -> Bool {
  capital = capital_codes([code])
  capital == [code]
    or is_ordinary(code)
      and capital.size > 0
      and every part in capital { is_ordinary(part) and capital_codes([part]) == [part] }
}

proof fn every_capital_is_harmless(code: Int) {
  require unicode.is_scalar_value(code)
  claim is_harmless(code)

  ranges_with_case_are_harmless()
  other_ranges_have_no_case()
}

// The prover tries each character of a range, and can't do many more than these at once.
proof fn ranges_with_case_are_harmless() {
  claim every code in 0..0x1000 { is_harmless(code) }
  claim every code in 0x1000..0x2000 { is_harmless(code) }
  claim every code in 0x2000..0x3000 { is_harmless(code) }
  claim every code in 0xa000..0xb000 { is_harmless(code) }
  claim every code in 0xf000..0x1_0000 { is_harmless(code) }
  claim every code in 0x1_0000..0x1_1000 { is_harmless(code) }
  claim every code in 0x1_1000..0x1_2000 { is_harmless(code) }
  claim every code in 0x1_6000..0x1_7000 { is_harmless(code) }
  claim every code in 0x1_e000..0x1_f000 { is_harmless(code) }
}

proof fn other_ranges_have_no_case() {
  claim every code in 0x3000..0xa000 { capital_codes([code]) == [code] }
  claim every code in 0xb000..0xf000 { capital_codes([code]) == [code] }
  claim every code in 0x1_2000..0x1_6000 { capital_codes([code]) == [code] }
  claim every code in 0x1_7000..0x1_e000 { capital_codes([code]) == [code] }
  claim every code in 0x1_f000..0x11_0000 { capital_codes([code]) == [code] }
}
