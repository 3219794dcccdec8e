# fieldfit

A Stet package that fits ordered fields, such as an address, into a few short lines. It weighs every combination of joins, line breaks, splits, abbreviations and drops that you allow, and returns the cheapest with a list of what it gave up. If nothing fits, it names the fields that won't.

Add it to your program with `stet add DIR labels/fieldfit`, where DIR is this folder.

```stet
import labels/fieldfit { Abbreviation, DoesNotFit, Field, Join, Room }

const address: List<Field> = [
  Field { name: "recipient", text: "Ada Lovelace" },
  Field { name: "company", text: "Analytical Engines", importance: :optional(10) },
  Field {
    name: "street",
    text: "12 North Harbor Street",
    abbreviations: [Abbreviation { long: "Street", short: "St", cost: 2 }],
  },
  Field { name: "city", text: "London" },
  Field { name: "postcode", text: "SW1Y 4JH", importance: :protected, join: Join {} },
]

fn main() {
  layout = fieldfit.fit(address, Room { lines: 3, width: 20 }) catch DoesNotFit(refusal) {
    Console.print("Use a larger label: {refusal}")
    return
  }

  for line in layout.lines { Console.print(line) }
  for sacrifice in layout.sacrifices { Console.print("- {sacrifice}") }
}
```
```text
Ada Lovelace
12 North Harbor St
London SW1Y 4JH
- company: dropped (cost 10)
- street: Street became St (cost 2)
```
demo/main.stet prints a longer address on smaller and smaller labels. Build it with `stet build demo/main.stet -o tmp/demo`, and run tmp/demo.

## Fields
Costs are whole numbers (`u32`), on a scale of your choosing.

| Setting | Default | Meaning |
|-|-|-|
| `name` | | What sacrifices and refusals call the field. |
| `text` | | What to print. A blank text takes no room and costs nothing. |
| `importance` | `:required` | `:protected` is printed exactly as given, on one line, whatever its other settings. `:required` may be wrapped, split and abbreviated. `:optional(cost)` may also be dropped whole. |
| `join` | `none` | `Join { separator, cost }` lets it share a line with the field before it. `Join {}` uses a space, and is free. |
| `wrap_cost` | `1` | The cost of each line break between its words. With `none` it stays on one line. |
| `split_cost` | `none` | The cost of each line break inside a word, in place of a wrap. With `none`, or with no wrap cost, its words stay whole. |
| `abbreviations` | `[]` | Each `Abbreviation { long, short, cost }` replaces whole words in the same case, and costs 1 a use by default. They're given per field, so that Mr. North isn't shortened along with North Street. |
| `in_capitals` | `false` | Prints its words and short forms in capitals. It's free, and isn't listed. |

A room's width counts characters as a reader sees them, so a letter with its accents is one.

Outside protected fields and separators, white space is tidied for free. Each run of it, including tabs, line endings and ideographic spaces, becomes one ordinary space, where a line may break. White space at the ends is removed, and so is a blank word, such as a lone zero-width space. Only a run of no-break spaces with other text on both sides is kept, and it holds its words together. Abbreviations are read in the same way.

A missing field doesn't run two numbers together. If a field joins across dropped or blank ones by an empty separator, and that would print a numeral straight after a numeral, one space goes between them, as in "丸の内1-9-2 15F". It takes room as a separator does, and is free. A numeral is a decimal digit or one of 〇一二三四五六七八九十百千万, with its accents.

Nothing is dropped or abbreviated without need, even if it's free. Of layouts that cost the same, it takes the one with the fewest drops, then the fewest abbreviations, then the most text, then the fewest splits. Keeping text never justifies a higher cost. NOTES.md has the finer rules.

## Splitting words
```stet
name = Field { name: "name", text: "Maria Gonzalez-Rodriguez", split_cost: 2 }
layout = fieldfit.fit([name], Room { lines: 2, width: 17 })
```
```text
Maria Gonzalez-
Rodriguez
- name: Gonzalez-Rodriguez was split (cost 2)
```
With a split cost, a line may also break inside a word, at just these places. A letter is one of any alphabet, with its accents. No blank character is a letter.

1. After a hyphen (U+002D or U+2010) with a letter on each side.
2. After a Chinese or Japanese letter, if another or a decimal digit follows, but never before ー, 々 or a small kana. Nothing is added.
3. At any other place where soft hyphens (U+00AD) have a letter on each side. One "-" is added to the line, and counts toward its width.

It never breaks between two numerals, even at a soft hyphen.

Apart from marking those places, the soft hyphens in such a field and its abbreviations are read as if they weren't there, so they're never printed. In a field whose words stay whole, they're printed like any other part of a word. A long form never matches a piece of a word, and a short form is never split.

## Capitals
```stet
street = Field {
  name: "street",
  text: "12 North Harbor Street",
  abbreviations: [Abbreviation { long: "Street", short: "St", cost: 2 }],
  in_capitals: true,
}

layout = fieldfit.fit([street], Room { lines: 1, width: 19 })
```
```text
12 NORTH HARBOR ST
- street: Street became St (cost 2)
```
It uses Unicode's full upper case, and measures what's printed, so "Gießen" is "GIESSEN" and takes seven characters. A long form still has to match the text as you wrote it, and is listed as you wrote it. A split gives its word in capitals. The separator is printed as given, and a protected field ignores the setting.

## Results
`fit` returns a `Layout { lines, sacrifices, cost }`. Each `Sacrifice { field, change, cost }` is `:joined`, `:wrapped`, `:split(word)`, `:abbreviated(abbreviation)` or `:dropped`. A split gives the whole word, as it would be printed unsplit. A free join isn't listed, but a free split is. Or it fails with one of these:

- `DoesNotFit { fields }` names required and protected fields. The rest fit once those are blank, but not with any one of them put back.
- `InvalidField { name, problem }` is for a control character in a text, a separator or a short form, or an abbreviation with a blank side. Tabs and line endings only count in a separator, or in a protected field that isn't blank.

The characters that override the text's direction, U+202A to U+202E and U+2066 to U+2069, count as control characters, even in balanced pairs. Right-to-left letters are printed, and so are the marks U+200E, U+200F and U+061C in a word that isn't blank.

## Limits
- There's no dictionary, so a Japanese name may be split in its middle, and "Hauptbahnhofstraße" only where it has soft hyphens.
- Numerals in a name stay together as those in a number do, so "九十九里" is only split before "里".
- Numbers are only kept apart across a missing field, and only if the separator is empty. Fields that you give side by side are joined as you asked, so "100" and "0005" can be "1000005".
- Any other separator is printed as given, even if it starts with a numeral. So "12", a missing field and a "3" that's joined by "0" are "1203".
- An invisible character between two numerals gets no space, whether it's in a field or a separator. So "12" and U+200B, a missing field and "3" look like "123".
- Capitals are the same in every language, so a Turkish "i" becomes "I" and not "İ", and a Greek capital keeps its accent.
- The order in which right-to-left text is drawn is left to the printer.
- A printer that counts bytes, or draws some characters twice as wide, needs a narrower room. An invisible character, such as a byte order mark, may count toward the width.
- An accent that starts a field can merge with the letter before it if the separator is empty, even if that letter ends a protected field. They still count as two, so the line never overruns, but it may be refused, or cost more, in a room that it would just have fitted.
- A long form is compared byte by byte, so "Allée" with a combining accent isn't shortened by one that's written with "é".
- When fields would each fit alone, a refusal gives the room to protected ones first and then to earlier ones, which may not name the fewest.
- Blank means white space and Unicode's default ignorable characters, such as a zero-width space, a soft hyphen, a variation selector or a Hangul filler, apart from the control characters above. Inside a word that isn't blank, they're kept. Other characters, such as the empty braille cell U+2800, are printed, and may still look empty.
- A blank required field isn't an error, since many addresses have no region or postal code. Check for a missing one yourself.

An address takes under a millisecond. There's no limit on size, but it's meant for labels: a thousand words, half of which can be abbreviated, took 0.6 seconds and 200 MB as one field, and 2 seconds and 460 MB as a thousand optional ones, and other words may take a few times that. Refusing ten thousand fields took 10 seconds. In a room of a label's size, time and memory grow in step with a word's length. With a split cost, a word of 30,000 Japanese letters was refused in 0.02 seconds and under 20 MB, and one of 300,000 in 0.25 seconds and 160 MB.

## What's proved
These hold for every call that doesn't panic. internal/rules.stet defines a layout from your fields alone, apart from the code that searches for one. Below, a field's words are tidied, and in capitals if it's printed that way. "Blank" has the meaning given in Limits, so a line that isn't blank could still look empty.

What's printed:
- The lines are your fields' words in order, changed just as the sacrifices say. A field's separator is printed only if it shares a line with the field before it. Otherwise it's left out, and that isn't listed.
- Abbreviations, splits and joins follow the rules above and in NOTES.md. Finding where the soft hyphens were is only tested, here and wherever a rule depends on it.
- The whole text of each protected field that isn't blank is on one line, unchanged.
- Any other field keeps all its words, unless a drop or an abbreviation is listed under its name. Each of them is whole on one line, or else its split is listed and its pieces make it up, without any added hyphen.
- No split is inside a character as a reader sees it, or between two numerals.
- Across missing fields, a word or a protected text that ends in a numeral is never followed straight away by another numeral, unless one of your separators starts with one.
- In a field that's in capitals and isn't protected, no letter that has a capital is left in a word or a short form. Capitals add, lose or merge no word.
- In any other field, the words and short forms show only characters that you wrote in its text or its short forms.
- No line is only white space and default ignorable characters, or has a control character, including those that override the text's direction. Tidying and hiding soft hyphens remove only blank characters.

Room and cost:
- A layout never has more lines than the room, and none is too wide. Here a line's width is the total of its words, or of their pieces if they may be split, each with the space or separator before it. The next section covers the whole line.
- No layout that fits costs less, and you're only told that the fields don't fit when no layout does.
- Of layouts that cost the same, it takes the one with the fewest drops, then the fewest abbreviations, then the most characters in its words, then the fewest splits, then the fewest wraps, then the fewest lines.
- Fields that fit a room also fit any larger one, and cost no more there.
- Each listed sacrifice is one that you allowed for a field of that name, at your cost, and a split names one of its words. The layout's cost is their total.

Failures:
- A refusal gives the room to protected fields and then to required ones, each in order, and names just those left over, in your order. It names at least one, and none that's blank. The rest fit once those are blank.
- You get `InvalidField` just when a field has one of the problems listed under Results, and the first such field is named.
- Every call ends, though no limit on its time or memory is proved.

## Where the proof of width stops
That a whole line is no wider than the room is proved from one fact about Unicode: joined text never has more characters than its parts. That fact is only tested, on every run of up to four characters of 18 kinds, and on longer random ones. So each line is also checked on every call, which would panic rather than overrun the label. Counting the characters, saying which are letters, digits or Han, and finding their capitals, is left to Stet's `unicode` package.

## What's only tested
The first three are tested against a model that writes out every layout (tests/model.tests).
- That of equally good layouts with the same losses and words, it takes the one that fills the earlier lines. If they split a word, that's among those with the same sacrifices.
- That each soft hyphen marks the right place in the right word, since the rules find those places as the code does, and that a word's pieces have as many characters in all as the word.
- That a named field doesn't fit beside all of the rest, including those that got room after it.
- The wording of a sacrifice or a refusal when it's printed.
- That time and memory grow only in step with a word's length.
- That a program that imports the package can be released. Its first release proves some of the package's claims again, which takes about a minute.
- That a call doesn't panic.
