import ../fieldfit { Cost }
import ./graph { Charge, Span, Placement }

fn start(width: Int) -> Placement { :start_line(Span("x".repeat(width))) }
fn extend(width: Int) -> Placement { :extend_line(Span("x".repeat(width))) }

// Each stage is a choice among placements, with their costs.
fn chosen(stages: [List<(Placement, Cost)>], room: Room) -> List<Placement>? {
  var nodes: List<Node> = [Node { arrivals: [] }]
  for from, stage in stages {
    arrivals = stage.map(((placement, cost)) => Move {
      from,
      step: Step { placement, charges: [Charge { field: "x", change: :wrapped, cost }] },
    })

    nodes.push(Node { arrivals })
  }

  route = try cheapest_route(nodes, room)
  route.map(step => step.placement)
}

test "an empty route needs no room" { expect chosen([], Room { lines: 0, width: 0 }) is some([]) }

test "the search pays a little early to save more later" {
  stages: List<List<(Placement, Cost)>> = [
    [(start(6), 0), (start(3), 1)],
    [(extend(5), 0), (extend(2), 9)],
  ]
  expect chosen(stages, Room { lines: 1, width: 11 }) == some([start(6), extend(5)])
  expect chosen(stages, Room { lines: 1, width: 8 }) == some([start(3), extend(5)])
  expect chosen(stages, Room { lines: 1, width: 5 }) == some([start(3), extend(2)])
  expect chosen(stages, Room { lines: 1, width: 4 }) is none
}

test "the search starts a line while that's free, though there's still space on the last" {
  stages: List<List<(Placement, Cost)>> = [
    [(start(3), 0)],
    [(extend(2), 0), (start(2), 0)],
    [(extend(2), 0), (start(2), 7)],
  ]
  expect chosen(stages, Room { lines: 2, width: 5 }) == some([start(3), start(2), extend(2)])
}

test "a line can't be extended before it's started or after it's closed" {
  room = Room { lines: 9, width: 9 }
  expect chosen([[(extend(1), 0)]], room) is none
  expect chosen([[(start(1), 0)], [(:close_line, 0)], [(extend(1), 0)]], room) is none
}
