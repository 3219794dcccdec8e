// Fields and words that are far longer than a label, as anyone could paste into a form.

import fieldfit { DoesNotFit, Field, Join, Layout, Room, fit }
import sim
import unicode
import ./helpers { fitted, north, refused, room, st, street }

test "a thousand words are laid out, or refused" {
  fields =
    List.filled(250, Field { ..street, join: Join {}, wrap_cost: none, abbreviations: [north, st] })

  // A line of 79 holds five of these, and only with both abbreviations.
  expect fit(fields, room(50, 79)).cost == 250 * 5
  expect refused(fields, room(10, 79))?.size == 200
}

const label = Room { lines: 4, width: 20 }

fn pasted(text: Str) -> Field { Field { name: "pasted", text, split_cost: 1 } }

// All that the call allocates, which is more than it holds at any one time.
fn bytes_to_fit(fields: [Field]) -> Int {
  sim.bytes_allocated(() => {
    _ = fit(fields, label) catch DoesNotFit(_) {}
  })
}

test "a thousand Japanese letters are laid out, or refused" {
  fields = [pasted("東京都港区".repeat(200))]
  expect fitted(fields, 50, 20) is some((_, 49))
  expect fitted(fields, 49, 20) is none
}

test "a long run of accents or flags isn't searched again at each of them" {
  text = "a" + each("\u{301}", "🇫").repeat(100_000)
  expect fitted([pasted(text)], 1, 100_000) == some((text, 0))
}

test "a word with 30,000 places to split is refused, in under 100 MB" {
  fields = [pasted(each("山", "a-").repeat(30_000))]
  expect fit(fields, label) fails DoesNotFit { fields: ["pasted"] }
  expect bytes_to_fit(fields) < 100_000_000
}

test "an optional word with 30,000 places to split is dropped" {
  fields = [
    Field { name: "name", text: "Ada" },
    Field { ..pasted("山".repeat(30_000)), importance: :optional(5) },
    Field { name: "city", text: "London" },
  ]
  layout = fit(fields, label)
  expect layout.lines == ["Ada", "London"] and layout.cost == 5
}

test "a conjunct of 40,000 letters is one character" {
  text = "\u{915}\u{94d}".repeat(40_000)
  expect fit([pasted(text)], label) == Layout { lines: [text], sacrifices: [], cost: 0 }
}

// One of each kind of code point that a seam, or the end of a character, can depend on.
const kinds = "aß-\u{ad}山十ー1\u{a0}\u{301}\u{200d}\u{915}\u{94d}\u{93f}\u{1100}\u{d4e}\u{2139}🇫"

fn repeated(unit: Str, count: Size) -> List<Field> { [pasted("a{unit.repeat(count)}")] }

test "memory grows in step with a word's length, whatever pair of code points it repeats" {
  unit = "{each(kinds.char_list())}{each(kinds.char_list())}"
  expect bytes_to_fit(repeated(unit, 1024)) <= 5 * bytes_to_fit(repeated(unit, 256))
}

// If the time grew with the square of the length, this would pass a test's limit on its steps.
test "a character isn't read again at each of its code points, whatever pair it repeats" {
  unit = "{each(kinds.char_list())}{each(kinds.char_list())}"
  if unicode.grapheme_count(unit.repeat(3)) > 2 { return }
  expect fit(repeated(unit, 100_000), label).lines.size == 1
}
