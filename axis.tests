const usual = Axis { start: 0.0, end: 300.0, depth: 40.0, line_height: 10.0 }

test "an axis may have no room at all" {
  expect Axis { ..usual, end: 0.0, depth: 0.0, gap: 0.0 }.is_valid()
}

test "no measurement may be missing, endless or too large to compute with" {
  bad = each(F64.nan(), F64.infinity(), -F64.infinity(), 1e11, -1e11)
  expect not Axis { ..usual, origin: bad }.is_valid()
  expect not Axis { ..usual, start: bad }.is_valid()
  expect not Axis { ..usual, end: bad }.is_valid()
  expect not Axis { ..usual, depth: bad }.is_valid()
  expect not Axis { ..usual, gap: bad }.is_valid()
  expect not Axis { ..usual, line_height: bad }.is_valid()
}

test "no length may be negative, and text has to have a height" {
  expect not Axis { ..usual, start: 301.0 }.is_valid()
  expect not Axis { ..usual, depth: -1.0 }.is_valid()
  expect not Axis { ..usual, gap: -1.0 }.is_valid()
  expect not Axis { ..usual, line_height: 0.0 }.is_valid()
}
