fn box(left: Int, right: Int, row: Int) -> Bounds {
  Bounds { left: F64(left), right: F64(right), top: F64(row), bottom: F64(row + 1) }
}

test "a wide box is found behind the small ones that were added after it" {
  var occupied = Occupied.new()
  occupied.add(box(0, 500, 0))
  for left in 0..100 { occupied.add(box(left, left + 1, 1)) }

  expect not occupied.is_clear(box(499, 600, 0), 101)
  expect occupied.is_clear(box(500, 600, 0), 101)
  expect occupied.is_clear(box(50, 60, 1), 51)
  expect not occupied.is_clear(box(50, 60, 1), 52)
}

test "boxes that were forgotten leave room for others" {
  var occupied = Occupied.new()
  for left in 0..8 { occupied.add(box(left, left + 1, 0)) }
  occupied.truncate(3)
  occupied.add(box(20, 21, 0))

  expect occupied.is_clear(box(3, 20, 0), 4)
  expect not occupied.is_clear(box(2, 3, 0), 4) and not occupied.is_clear(box(20, 21, 0), 4)
}
