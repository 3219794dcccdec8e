// Harms that no layout can do. These are worded without the rules, and then proved from them, so
// that a mistake in the rules would show.
//
// This file has the terms that the claims of `fit` use. Each part in harms/ is about one promise,
// and begins with its proof.

import unicode
import unicode/forms
import ../fieldfit { Abbreviation, Field, Room, Sacrifice }
import ./casing
import ./graph { Step }
import ./rules {
  Term, Wording, after_first, arranges, as_read, base_at, cased, first_code, has_control,
  has_stray_control, is_blank, is_blank_code, is_valid, is_white_space, is_wording, last_cut,
  lines_of, piece_start, pieces_before, places, printed_words, prints, sacrifices_of, seam_at,
  short_form, spells, word_size, words_in, words_of,
}
import ./word_lemmas

part harms/capitals, harms/numbers, harms/printable_lines, harms/protected_fields
part harms/sacrifices, harms/tidying, harms/words

// Whether the field's settings permit the sacrifice, at that cost.
pub spec fn allows(field: Field, made: Sacrifice) -> Bool {
  may_change = field.importance is not :protected
  made.field == field.name and match made.change {
    :joined => field.join is some(join) and made.cost == join.cost
    :wrapped => may_change and field.wrap_cost == some(made.cost)
    :split(word) => may_change
      and field.wrap_cost is not none
      and field.split_cost == some(made.cost)
      and printed_words(field).has(word.bytes)
    :abbreviated(used) => may_change and field.abbreviations.has(used) and made.cost == used.cost
    :dropped => field.importance is :optional(cost) and made.cost == cost
  }
}

pub spec fn is_needed(field: Field) -> Bool {
  field.importance is not :optional(_) and not is_blank(field.text)
}

pub spec fn is_changeable(field: Field) -> Bool {
  field.importance is not :protected and not is_blank(field.text)
}

pub spec fn is_visible(text: [u8]) -> Bool {
  any code in utf8_chars(text) {
    not is_white_space(code) and not unicode.is_default_ignorable_spec(code)
  }
}

// Whether it's the field being dropped or abbreviated.
pub spec fn is_loss(field: Field, made: Sacrifice) -> Bool {
  made.field == field.name and made.change is :dropped | :abbreviated(_)
}

pub spec fn is_split(field: Field, word: [u8], made: Sacrifice) -> Bool {
  made.field == field.name and made.change is :split(whole) and whole == word
}

pub spec fn is_within(text: [u8], line: [u8]) -> Bool {
  any at in 0..=line.size { appears_at(line, text, at) }
}

pub spec data Rejoined { text: List<u8> }

// Whether the text is the lines with nothing between them, less the hyphen that ends some of those
// before the last.
pub spec fn run_together(lines: [[u8]], text: [u8]) -> Bool {
  decreases lines.size

  line = lines.last() else return text.is_empty()
  cut = text.size - line.size
  if cut < 0 or text[cut..] != line { return false }
  earlier = lines[..lines.size - 1]
  run_together(earlier, text[..cut]) or run_together(earlier, text[..cut] + "-")
}
