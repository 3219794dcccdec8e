// Which fields a refusal names.

part of rules

// Whether these are just the fields that aren't optional, and don't fit when their turn comes.
pub spec fn is_left_over(fields: [Field], is_named: [Bool], room: Room) -> Bool {
  is_named.size == fields.size and every at, field in fields {
    is_named[at]
      == (field.importance is not :optional(_)
        and not has_layout(contenders(fields, is_named, at), room))
  }
}

// The field at that index, and those that got room before its turn. The others are blank.
pub spec fn contenders(fields: [Field], is_named: [Bool], at: Int) -> [Field] {
  require is_named.size == fields.size, 0 <= at < fields.size

  range_list(0, fields.size).map(other => {
    got_room = turn_of(fields, other) < turn_of(fields, at) and not is_named[other]
    if other == at or got_room { fields[other] } else { blanked(fields[other]) }
  })
}

pub spec fn turn_of(fields: [Field], at: Int) -> Int {
  require 0 <= at < fields.size

  match fields[at].importance {
    :protected => at
    :required => fields.size + at
    :optional(_) => 2 * fields.size + at
  }
}

pub spec fn without(fields: [Field], is_named: [Bool]) -> [Field] {
  require is_named.size == fields.size

  range_list(0, fields.size).map(at => if is_named[at] { blanked(fields[at]) } else { fields[at] })
}

pub spec fn blanked(field: Field) -> Field { Field { ..field, text: "" } }

pub spec fn names_of(fields: [Field], is_named: [Bool]) -> [Text] {
  require is_named.size == fields.size

  field = fields.last() else return []
  last = fields.size - 1
  names_of(fields[..last], is_named[..last]) + if is_named[last] { [field.name] } else { [] }
}
