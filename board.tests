import ./axis { Axis }

const level = Frame(Axis { start: 0.0, end: 300.0, depth: 30.0, line_height: 10.0 }, 0.0)

fn label_at(position: F64, offset: F64, width: F64) -> Placement {
  Placement {
    seat: Seat { rank: 0, row: 0 },
    outline: level.outline_at(position, offset, width, 10.0),
  }
}

test "a board takes only labels that have room" {
  var board = Board.new(level)
  expect not board.add(label_at(19.0, 0.0, 40.0))
  expect board.add(label_at(20.0, 0.0, 40.0))
  expect not board.add(label_at(63.0, 0.0, 40.0))
  expect not board.add(label_at(63.0, 13.0, 40.0))
  expect board.add(label_at(63.0, 14.0, 40.0))
  expect board.add(label_at(64.0, 0.0, 40.0))
  expect board.placements.size == 3
}
