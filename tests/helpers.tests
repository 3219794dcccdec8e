// The fields and calls that several files of tests share.

import fieldfit { Abbreviation, Cost, Count, DoesNotFit, Field, Join, Room, fit }
import unicode

pub const person = Field { name: "person", text: "Ada Lovelace" }
pub const street = Field { name: "street", text: "12 North Harbor Street" }
pub const city = Field { name: "city", text: "Portland" }
pub const region = Field { name: "region", text: "Maine", join: Join { separator: ", " } }
pub const postcode = Field { name: "postcode", text: "SW1Y 4JH", importance: :protected }

pub const north = Abbreviation { long: "North", short: "N", cost: 3 }
pub const st = Abbreviation { long: "Street", short: "St.", cost: 2 }

pub fn optional(field: Field, cost: Cost) -> Field {
  Field { ..field, importance: :optional(cost) }
}

pub fn room(lines: Count, width: Count) -> Room { Room { lines, width } }

// The lines with " / " between them, and their cost. Returns none for a refusal.
pub fn fitted(fields: [Field], lines: Count, width: Count) -> (Text, Int)? {
  layout = fit(fields, Room { lines, width }) catch DoesNotFit(_) { return none }
  (layout.lines.join(" / "), layout.cost)
}

pub fn sacrifices(fields: [Field], lines: Count, width: Count) -> List<Text> {
  fit(fields, Room { lines, width }).sacrifices.map(made => "{made}")
}

// The names in the refusal, or none if the fields fit.
pub fn refused(fields: [Field], space: Room) -> List<Text>? {
  _ = fit(fields, space) catch DoesNotFit(failure) { return failure.fields }
  none
}

// The street's lines and their cost, with its abbreviations given in either order.
pub fn fitted_street(text: Str, forms: [Abbreviation], space: Room) -> (List<Text>, Int) {
  abbreviations = each(copy forms, forms.reversed())
  layout = fit([Field { ..street, text, abbreviations }], space)
  (layout.lines, layout.cost)
}

// Unicode's default ignorable characters, without those that override the direction.
pub fn is_invisible(char: Char) -> Bool {
  code = Int(char)
  code is 0xad | 0x34f | 0x61c | 0x115f | 0x1160 | 0x17b4 | 0x17b5 | 0x180b..=0x180f
    or code is 0x200b..=0x200f | 0x2060..=0x2065 | 0x206a..=0x206f | 0x3164
    or code is 0xfe00..=0xfe0f | 0xfeff | 0xffa0 | 0xfff0..=0xfff8
    or code is 0x1_bca0..=0x1_bca3 | 0x1_d173..=0x1_d17a | 0xe_0000..=0xe_0fff
}

pub fn chars_with(property: Str) -> List<Char> {
  ranges = unicode.property_ranges(property) else panic("Unicode has no {property}")
  var chars = List<Char>()
  for range in ranges.chunks(2) {
    for code in range[0]..=range[1] { chars.push(Char.of(u32(code)) else never) }
  }

  chars
}
