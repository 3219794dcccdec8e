// Prints one address on smaller and smaller labels, with what each of them costs.

import fieldfit { Abbreviation, DoesNotFit, Field, Join, Room }
import unicode

const street_words: List<Abbreviation> = [
  Abbreviation { long: "Northwest", short: "NW" },
  Abbreviation { long: "Boulevard", short: "Blvd" },
  Abbreviation { long: "Suite", short: "Ste" },
  Abbreviation { long: "Martin Luther King", short: "MLK", cost: 4 },
]

const address: List<Field> = [
  Field { name: "recipient", text: "Dr. Renée Okafor", wrap_cost: none },
  Field { name: "company", text: "Cascade Instruments", importance: :optional(20) },
  Field {
    name: "department",
    text: "Receiving",
    importance: :optional(6),
    join: Join { separator: ", ", cost: 1 },
  },
  Field {
    name: "street",
    text: "1400 Northwest Martin Luther King Boulevard",
    wrap_cost: 3,
    abbreviations: street_words,
  },
  Field {
    name: "unit",
    text: "Suite 210",
    join: Join { cost: 1 },
    wrap_cost: none,
    abbreviations: street_words,
  },
  Field { name: "city", text: "Portland" },
  Field {
    name: "state",
    text: "Oregon",
    join: Join { separator: ", " },
    abbreviations: [Abbreviation { long: "Oregon", short: "OR" }],
  },
  Field { name: "zip", text: "97209-1234", importance: :protected, join: Join {} },
]

fn print_label(room: Room) {
  Console.print("{room.lines} lines of {room.width}")
  layout = fieldfit.fit(address, room) catch DoesNotFit(refusal) {
    Console.print("Refused: {refusal}")
    return
  }

  edge = "+{"-".repeat(room.width)}+"
  Console.print(edge)
  for line in layout.lines { Console.print("|{unicode.pad_end(line, room.width)}|") }
  Console.print(edge)
  for sacrifice in layout.sacrifices { Console.print("  {sacrifice}") }
  Console.print("Cost: {layout.cost}\n")
}

fn main() {
  for (lines, width) in [(6, 44), (4, 30), (4, 24), (3, 24), (3, 16)] {
    print_label(Room { lines, width })
  }
}
