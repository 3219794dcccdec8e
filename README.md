# fieldfit

A shipping label, a badge or a small sign has only so many lines of so many characters. This Stet package fits ordered fields, such as the parts of an address, into those lines.

You say which changes each field allows, and what each one costs. A field might share a line, wrap, be abbreviated or be dropped. The package returns the cheapest layout that fits, with a list of the sacrifices that it made. If nothing fits, it names the fields that won't.

## Fitting an address
Add the package to your program with `stet add DIR labels/fieldfit`, where DIR is this folder. This whole program fits five fields into three lines of 20 characters, and prints the text below it.

```stet
import labels/fieldfit { Abbreviation, DoesNotFit, Field, Join, Room }

const address: List<Field> = [
  Field { name: "recipient", text: "Ada Lovelace" },
  Field { name: "company", text: "Analytical Engines", importance: :optional(10) },
  Field {
    name: "street",
    text: "12 North Harbor Street",
    abbreviations: [Abbreviation { long: "Street", short: "St", cost: 2 }],
  },
  Field { name: "city", text: "London" },
  Field { name: "postcode", text: "SW1Y 4JH", importance: :protected, join: Join {} },
]

fn main() {
  layout = fieldfit.fit(address, Room { lines: 3, width: 20 }) catch DoesNotFit(refusal) {
    Console.print("Use a larger label: {refusal}")
    return
  }

  for line in layout.lines { Console.print(line) }
  for sacrifice in layout.sacrifices { Console.print("- {sacrifice}") }
}
```
```text
Ada Lovelace
12 North Harbor St
London SW1Y 4JH
- company: dropped (cost 10)
- street: Street became St (cost 2)
```
The postcode may join the city's line, which is free. That still leaves four lines, so the company is dropped, and there's no line to spare for wrapping the street, so it's abbreviated.

demo/main.stet prints a longer address on smaller and smaller labels. Build it with `stet build demo/main.stet -o tmp/demo`, and run tmp/demo.

## Describing a field
A field needs only a name and a text. Costs are whole numbers (`u32`), on a scale of your choosing.

| Setting | Default | Meaning |
|-|-|-|
| `name` | | This is what sacrifices and refusals call the field. |
| `text` | | This is what to print. A blank text takes no room and costs nothing. |
| `importance` | `:required` | A `:protected` field is printed exactly as given, on one line, whatever its other settings. A `:required` one may be wrapped, split and abbreviated. An `:optional(cost)` one may also be dropped whole. |
| `join` | `none` | `Join { separator, cost }` lets the field share a line with the one before it. `Join {}` uses a space, and is free. |
| `wrap_cost` | `1` | This is the cost of each line break between its words. With `none`, it stays on one line. |
| `split_cost` | `none` | This is the cost of each line break inside a word, in place of a wrap. With `none`, or with no wrap cost, its words stay whole. |
| `abbreviations` | `[]` | Each `Abbreviation { long, short, cost }` replaces whole words in the same case, and costs 1 a use by default. They're given per field, so that Mr. North isn't shortened along with North Street. |
| `in_capitals` | `false` | With `true`, its words and short forms are printed in capitals. That's free, and isn't listed. |

A room's width counts characters as a reader sees them, so a letter with its accents is one. White space is tidied for free, except in protected fields and separators. Each run of it becomes one space, and any at the ends is removed.

A separator is printed as you gave it, and only if its field does share a line. A field that's blank or dropped is called missing. The next field may join across it, with its own separator and cost, but only if the missing one has a join too.

## Reading the result
`fit` returns a `Layout { lines, sacrifices, cost }`. The change in each `Sacrifice { field, change, cost }` is `:joined`, `:wrapped`, `:split(word)`, `:abbreviated(abbreviation)` or `:dropped`. A free join isn't listed, but every other free change is. A split gives the whole word, as it would be printed unsplit.

The lowest cost always wins, even if there's room to spare. So "Globe Trading Company", optional at 0, is dropped from nine lines of 15, because wrapping it would cost 1. Only among layouts that cost the same does it prefer the fewest drops, then the fewest abbreviations, then the most text, and then the fewest splits, wraps and lines.

`fit` can fail in two ways:
- `DoesNotFit { fields }` names required and protected fields. The rest fit once those are blank, but not with any one of them put back.
- `InvalidField { name, problem }` means that a text, a separator or a short form has a control character, or that an abbreviation has a blank side. Tabs and line endings only count in a separator, or in a protected field that isn't blank.

## Limits
Most callers should know these:
- A blank required field isn't an error, since many addresses have no region or postal code. Check for a missing one yourself.
- Punctuation may be doubled beside a separator. "12 Harbor Street," and "London", joined by ", ", are "12 Harbor Street,, London".
- When fields would each fit alone, a refusal gives the room to protected ones first and then to earlier ones, so it may name more of them than it has to.
- A printed sacrifice may have your own control characters, from a field's name or a long form. So may a printed failure, from a name. The label is safe, but escape them before they go to a log or a terminal.
- A printer that counts bytes, or draws some characters twice as wide, needs a narrower room.

An address takes under a millisecond. There's no limit on size, but the package is meant for labels. A thousand words, half of which can be abbreviated, took 0.6 seconds and 200 MB as one field, and 2 seconds and 460 MB as a thousand optional ones. Other words may take a few times that, and refusing ten thousand fields has taken from 10 to 28 seconds. In a room of a label's size, time and memory grow in step with a word's length. With a split cost, a word of 30,000 Japanese letters was refused in 0.02 seconds and under 20 MB, and one of 300,000 in 0.25 seconds and 160 MB.

There are more under [Limits with Unicode](#limits-with-unicode).

## What's proved
The compiler has proved these for every call that doesn't panic. Here a field's words are tidied, and are in capitals if it's printed that way. "Blank" has the meaning given under [Blank text](#blank-text), so a line that isn't blank could still look empty.

These are about what's printed:
- The lines are your fields' words in order, changed just as the sacrifices say. A field's separator is printed only if it shares a line with the field before it. Otherwise it's left out, and that isn't listed.
- Abbreviations, splits and joins follow the rules on this page and in NOTES.md. Finding where the soft hyphens were is only tested, here and wherever a rule depends on it.
- The whole text of each protected field that isn't blank is on one line, unchanged.
- Any other field keeps all its words, unless a drop or an abbreviation is listed under its name. Each of them is whole on one line, or else its split is listed and its pieces make it up, without any added hyphen.
- No line is only white space and default ignorable characters, or has a control character, including those that override the text's direction.
- Tidying white space and hiding soft hyphens remove only blank characters (`words_keep_all_that_shows` and `reading_hides_only_blanks`).
- No split is inside a character as a reader sees it, or between two numerals (`numbers_stay_whole`).
- Across missing fields, a word or a protected text that ends in a numeral is never followed straight away by another numeral, unless one of your separators starts with one (`numbers_stay_apart`).
- In a field that's in capitals and isn't protected, no letter that has a capital is left in a word or a short form. In any other field, the words and short forms show only characters that you wrote in its text or its short forms (`case_is_as_asked`).
- Capitals add, lose or merge no word (`keeps_words`).

These are about room and cost:
- A layout never has more lines than the room, and none is too wide. Here a line's width is the total of its words, or of their pieces if they may be split, each with the space or separator before it. The whole line's width is checked on every call, as the next section says.
- No layout that fits costs less, and you're only told that the fields don't fit when no layout does.
- Of layouts that cost the same, you get the one with the fewest drops, then the fewest abbreviations, then the most characters in its words, then the fewest splits, then the fewest wraps, then the fewest lines.
- Fields that fit a room also fit any larger one, and cost no more there (`more_room_never_costs_more`).
- Each listed sacrifice is one that you allowed for a field of that name, at your cost, and a split names one of its words. The layout's cost is their total.

These are about how a call ends:
- A refusal gives the room to protected fields and then to required ones, each in order, and names just those left over, in your order. It names at least one, and none that's blank. The rest fit once those are blank.
- You get `InvalidField` just when a field has one of the problems given above, and the first such field is named.
- Every call ends, though no limit on its time or memory is proved.

A name in brackets is that of a promise's own proof. The other promises are claims of `fit`, in fieldfit.stet. They rest on internal/rules.stet, which defines a layout from your fields alone, apart from the code that searches for one. Most of the proofs about what's printed are in internal/harms/.

## What's only tested
That a whole line is no wider than the room is proved from one fact about Unicode, which is that joined text never has more characters than its parts. That fact is only tested, on every run of up to four characters of 18 kinds, and on longer random ones. So each line is also checked on every call, which would panic rather than overrun the label. Counting the characters, saying which are letters, digits or Han, and finding their capitals are left to Stet's `unicode` package.

These are tested against a model that writes out every layout, in tests/model.tests:
- Of equally good layouts with the same words, drops and abbreviations, you get the one that fills the earlier lines. If they split a word, that's only among those with the same sacrifices.
- Each soft hyphen marks the right place in the right word. The rules find those places as the code does, so the proofs wouldn't show a slip there.
- A word's pieces have as many characters in all as the word.
- A field that a refusal names doesn't fit beside all of the rest, including those that got room after it.

These have ordinary tests:
- A sacrifice or a failure reads as it should when it's printed.
- Time and memory grow only in step with a word's length.
- A program that imports the package can be released, and the example above prints what's shown. Its first release proves some of the package's claims again, which takes about a minute.
- A call doesn't panic.

## The fine points of Unicode
NOTES.md has the few rules that are finer still.

### Splitting words
With a split cost of 2, "Maria Gonzalez-Rodriguez" fits two lines of 17 as "Maria Gonzalez-" and "Rodriguez". Its sacrifice reads "name: Gonzalez-Rodriguez was split (cost 2)". A line may break inside a word at just these places:

1. It may break after a hyphen (U+002D or U+2010) with a letter on each side.
2. It may break after a Chinese or Japanese letter, if another or a decimal digit follows, but never before ー, 々 or a small kana. Nothing is added.
3. It may break at any other place where soft hyphens (U+00AD) have a letter on each side. One "-" is added to the line, and counts toward its width.

A letter is one of any alphabet, with its accents, and no blank character is a letter. A line never breaks between two numerals, even at a soft hyphen. A long form never matches a piece of a word, and a short form is never split.

Apart from marking those places, the soft hyphens in such a field and its abbreviations are read as if they weren't there, so they're never printed. In a field whose words stay whole, they're printed like any other part of a word.

### Numbers
A numeral is a decimal digit or one of 〇一二三四五六七八九十百千万, with its accents.

A missing field doesn't run two numbers together. If a field joins across missing ones by an empty separator, and that would print a numeral straight after a numeral, one space goes between them, as in "丸の内1-9-2 15F". The space takes room as a separator does. It's free, and isn't listed.

### Capitals
Capitals are Unicode's full upper case. What's printed is what's measured, so "Gießen" is "GIESSEN" and takes seven characters. A long form still has to match the text as you wrote it, and is listed as you wrote it. So "12 North Harbor Street" may become "12 NORTH HARBOR ST", with the sacrifice "street: Street became St (cost 2)". A split gives its word in capitals. The separator is printed as given, and a protected field ignores the setting.

### Blank text
The blank characters are Unicode's white space and its default ignorable characters, such as a zero-width space, a soft hyphen, a variation selector or a Hangul filler. The default ignorable ones that override the text's direction are control characters instead. A text or a word is blank if it has only blank characters.

Tidying turns each run of white space, including tabs, line endings and ideographic spaces, into one ordinary space, where a line may break. It also removes a blank word, such as a lone zero-width space, but keeps the invisible characters inside any other word. A run of only no-break spaces (U+00A0, U+2007 or U+202F) with other text on both sides is kept, and holds its words together. Both sides of an abbreviation are tidied in the same way.

### Control characters
The control characters are Unicode's own, the line and paragraph separators U+2028 and U+2029, and those that override the text's direction, which are U+202A to U+202E and U+2066 to U+2069. The last count even in balanced pairs. Right-to-left letters are printed, and so are the marks U+200E, U+200F and U+061C in a word that isn't blank.

### Limits with Unicode
- Half-width katakana's voicing marks aren't counted. So "ｶﾞｲｴﾝﾏｴﾋﾞﾙﾃﾞｨﾝｸﾞ" fits a width of 12, though a printer may need 16 columns for it.
- An invisible character, such as a byte order mark, may count toward the width. Some characters that aren't blank, such as the empty braille cell U+2800, are printed and may still look empty.
- An accent that starts a field can merge with the letter before it if the separator is empty, even if that letter ends a protected field. They still count as two, so the line never overruns, but it may be refused, or cost more, in a room that it would just have fitted.
- A long form is compared byte by byte, so "Allée" with a combining accent isn't shortened by one that's written with "é".
- An invisible character or a no-break space can stop a long form from matching. "Street" doesn't match if U+200E follows it, and "Avenue" doesn't match if a no-break space holds it to "Foch".
- There's no dictionary, so a Japanese name may be split in its middle, and "Hauptbahnhofstraße" only where it has soft hyphens.
- Numerals in a name stay together as those in a number do, so "九十九里" is only split before "里".
- Numbers are only kept apart across a missing field, and only if the separator is empty. Fields that you give side by side are joined as you asked, so "100" and "0005" can be "1000005".
- Any other separator is printed as given, even if it starts with a numeral. So "12", a missing field and a "3" that's joined by "0" are "1203".
- An invisible character between two numerals gets no space, whether it's in a field or a separator. So "12" and U+200B, a missing field and "3" look like "123".
- Capitals are the same in every language, so a Turkish "i" becomes "I" and not "İ", and a Greek capital keeps its accent.
- The order in which right-to-left text is drawn is left to the printer.
