// Cuts a field's words at each place where a line may break inside them.

import unicode
import ../fieldfit { Abbreviation, Field }
import ./rules { Term }

const soft_hyphen = "\u{ad}"

// A word, or as much of one as has to stay together. Only the first word of a short form carries
// its abbreviation, so that it's paid for once.
pub data Fragment { text: Text, abbreviation: Abbreviation? = none, seam: Seam? = none }

// The place between two pieces of a word. The later piece carries it.
pub data Seam { word: Text }

pub spec fn Fragment.term(self) -> Term {
  Term {
    text: @text.bytes,
    abbreviation: @abbreviation,
    seam: @seam.map(seam => rules.Seam { word: seam.word.bytes }),
  }
}

pub spec fn terms_of(fragments: [Fragment]) -> [Term] { fragments.map(each => each.term()) }

pub fn may_split(field: Field) -> Bool {
  claim result == rules.may_split(field)

  field.split_cost is not none
    and field.wrap_cost is not none
    and field.importance is not :protected
}

pub fn without_soft_hyphens(text: Str) -> Text { text.replace(soft_hyphen, "") }

pub fn pieces_of(word: Str) -> List<Fragment> {
  claim terms_of(result) == rules.pieces_before(word, word.size)

  var pieces = List<Fragment>(), start: Size = 0, seam: Seam? = none
  for at in 1..word.size {
    next = seam_at(word, at) else continue
    pieces.push(Fragment { text: word[start..at], seam: replace(edit seam, next) })
    start = at
  }

  pieces.push(Fragment { text: word[start..], seam })
  pieces
}

// Returns none unless the word may be split before the byte at that index.
fn seam_at(word: Str, at: Size) -> Seam? {
  require 0 < at < word.size

  if not word.is_boundary(at) or unicode.grapheme_start(word, at) != at { return none }
  previous = unicode.grapheme_start(word, at - 1)
  before = kind_at(word, previous)
  after = kind_at(word, at)
  if word[previous..at] is "-" | "\u{2010}" {
    is_between_letters = previous > 0 and kind_at(word, previous - 1).is_letter and after.is_letter
    return if is_between_letters { Seam { word } } else { none }
  }

  if before.is_spaceless and after is :spaceless | :digit { Seam { word } } else { none }
}

// Chinese and Japanese letters are spaceless. Those that cling can't be parted from the one before.
table Kind  | is_letter: Bool | is_spaceless: Bool {
  spaceless | true            | true
  clinging  | true            | true
  letter    | true            | false
  digit     | false           | false
  other     | false           | false
}

// A character as a reader sees it goes by its first code point, so a letter includes its accents.
fn kind_at(word: Str, at: Size) -> Kind {
  require at < word.size

  var rest = word[unicode.grapheme_start(word, at)..]
  kind_of(rest.next_char() else never)
}

fn kind_of(char: Char) -> Kind {
  match char {
    'ー' | '々' => :clinging
    'ぁ' | 'ぃ' | 'ぅ' | 'ぇ' | 'ぉ' | 'っ' | 'ゃ' | 'ゅ' | 'ょ' | 'ゎ' | 'ゕ' | 'ゖ' => :clinging
    'ァ' | 'ィ' | 'ゥ' | 'ェ' | 'ォ' | 'ッ' | 'ャ' | 'ュ' | 'ョ' | 'ヮ' | 'ヵ' | 'ヶ' => :clinging
    '\u{3041}'..='\u{3096}' | '\u{30a1}'..='\u{30fa}' => :spaceless
    _ if unicode.script(char) is :han => :spaceless
    _ if unicode.is_letter(char) => :letter
    _ if unicode.is_digit(char) => :digit
    else => :other
  }
}
