# fieldfit

A Stet package that fits ordered fields, such as an address, into a few short lines. It weighs every combination of joins, line breaks, abbreviations and drops that you allow, and returns the cheapest with a list of what it gave up. If nothing fits, it names the fields that won't.

Add it to your program with `stet add DIR labels/fieldfit`, where DIR is this folder.

```stet
import labels/fieldfit { Abbreviation, DoesNotFit, Field, Join, Room }

const address: List<Field> = [
  Field { name: "recipient", text: "Ada Lovelace" },
  Field { name: "company", text: "Analytical Engines", importance: :optional(10) },
  Field {
    name: "street",
    text: "12 North Harbor Street",
    abbreviations: [Abbreviation { long: "Street", short: "St", cost: 2 }],
  },
  Field { name: "city", text: "London" },
  Field { name: "postcode", text: "SW1Y 4JH", importance: :protected, join: Join {} },
]

fn main() {
  layout = fieldfit.fit(address, Room { lines: 3, width: 20 }) catch DoesNotFit(refusal) {
    Console.print("Use a larger label: {refusal}")
    return
  }

  for line in layout.lines { Console.print(line) }
  for sacrifice in layout.sacrifices { Console.print("- {sacrifice}") }
}
```
```text
Ada Lovelace
12 North Harbor St
London SW1Y 4JH
- company: dropped (cost 10)
- street: Street became St (cost 2)
```
demo/main.stet prints a longer address on smaller and smaller labels. Build it with `stet build demo/main.stet -o tmp/demo`, and run tmp/demo.

## Fields
Costs are whole numbers (`u32`), on a scale of your choosing.

| Setting | Default | Meaning |
|-|-|-|
| `name` | | What sacrifices and refusals call the field. |
| `text` | | What to print. A blank text takes no room and costs nothing. |
| `importance` | `:required` | `:protected` is printed exactly as given, on one line, whatever its wrap cost and abbreviations. `:required` may be wrapped and abbreviated. `:optional(cost)` may also be dropped whole. |
| `join` | `none` | `Join { separator, cost }` lets it share a line with the field before it. `Join {}` uses a space, and is free. |
| `wrap_cost` | `1` | The cost of each line break between its words. With `none` it stays on one line. |
| `abbreviations` | `[]` | Each `Abbreviation { long, short, cost }` replaces whole words in the same case, and costs 1 a use by default. They're given per field, so that Mr. North isn't shortened along with North Street. |

A room's width counts characters as a reader sees them, so a letter with its accents is one. Lines only break at spaces, and a no-break space holds two words together. Nothing is dropped or abbreviated without need, even if it's free. NOTES.md has the finer rules.

## Results
`fit` returns a `Layout { lines, sacrifices, cost }`. Each `Sacrifice { field, change, cost }` is `:joined`, `:wrapped`, `:abbreviated(abbreviation)` or `:dropped`. A free join isn't listed. Or it fails with one of these:

- `DoesNotFit { fields }` names required and protected fields. The rest fit without them, but not with any one of them.
- `InvalidField { name, problem }` is for a control character that would be printed, or an abbreviation with a blank side.

An address takes under a millisecond. There's no limit on size, but it's meant for labels: a thousand words, half of which can be abbreviated, took up to 0.4 seconds and 230 MB.

## What's proved
- A layout never has more lines than the room.
- The whole text of each protected field that isn't blank is on one line, unchanged.
- Each listed sacrifice is one that you allowed for a field of that name, at your cost: only your abbreviations, and only drops of optional fields. The layout's cost is their total.
- Fields that fit a room also fit any larger one, and cost no more there.
- Of all the combinations of the choices that it draws from your fields, it returns the cheapest that fits, and refuses only if none does. That it draws every choice is only tested.

## What's checked on every call
- No line is wider than the room.

## What's only tested
These are tested by examples, and most also against a model that writes out every layout (tests/model.tests).
- The lines have the fields' words in order, changed just as the sacrifices say.
- Where an abbreviation matches, which fields share a line, and how ties are broken.
- Which fields a refusal names, and which fields are invalid.
- That a call ends, and doesn't panic.
