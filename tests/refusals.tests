// Which fields are named when they don't all fit.

import fieldfit { DoesNotFit }
import ./helpers { city, optional, person, postcode, refused, room, street }

test "a refusal names each field that's too wide, and no optional one" {
  expect refused([person, optional(city, 1), street, postcode], room(9, 7))
    is some(["person", "postcode"])
}

test "when lines run out, protected fields get them first, and then earlier ones" {
  fields = [person, street, city, postcode]
  expect refused(fields, room(3, 30)) is some(["city"])
  expect refused(fields, room(2, 30)) is some(["street", "city"])
  expect refused(fields, room(0, 30)) is some(["person", "street", "city", "postcode"])
}

test "a field isn't named just because one before it is" {
  expect refused([person, street, city], room(2, 15)) is some(["street"])
}

expect "{DoesNotFit { fields: ["street", "city"] }}" == "there's no room for street, city"
