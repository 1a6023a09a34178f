// The inputs that make a call fail, other than required names without room.
import axislabels { Axis, Category, Problem, Remedy, arrange }
import ./helpers/charts { at, bands, below, ten_each }

test "an axis that makes no sense is refused" {
  expect arrange(bands(["Ash"]), Axis { ..below, depth: -1.0 }, [], ten_each) fails Problem.bad_axis
}

test "a band outside the chart is refused" {
  stray = Category { name: "Elm", position: each(-0.5, 500.5, F64.nan()) }
  expect arrange(bands(["Ash"]) + [stray], below, [], ten_each) fails Problem.position_outside(1)
}

test "a bad axis is reported before any band, and then the first band in the list that's outside" {
  categories = [at(50.0, "Ash"), at(150.0, "Elm"), at(-10.0, "Oak")]
  axis = Axis { ..below, end: 100.0, depth: 10.0 }
  expect arrange(categories, axis, [], ten_each) fails Problem.position_outside(1)
  expect arrange(categories, Axis { ..axis, end: -1.0 }, [], ten_each) fails Problem.bad_axis
}

test "a width that makes no sense is refused" {
  width = each(-1.0, F64.nan(), F64.infinity())
  expect arrange(bands(["Ash"]), below, [], _ => width) fails Problem.bad_width("Ash")
}

test "a width that makes no sense is refused even if it's only met while wrapping" {
  width = each(-1.0, F64.nan(), F64.infinity())
  expect arrange(
    bands(["Isle of Man", "Isle of Wight", "Elba"]),
    below,
    [Remedy.wrap()],
    line => if line == "Isle" { width } else { ten_each(line) },
  ) fails Problem.bad_width("Isle")
}

data NoFont {}

fn without_font(_line: Str) -> F64 { fail NoFont {} }

test "the measuring function's own failure reaches the caller" {
  expect arrange(bands(["Ash"]), below, [], without_font) fails NoFont {}
}

test "each problem says what's wrong" {
  expect "{Problem.position_outside(3)}" == "category 3 isn't between the chart's edges"
  expect "{Problem.bad_width("Ash")}".contains("\"Ash\"")
  expect "{Problem.bad_axis}".contains("axis")
    and "{Problem.no_room_for_required}".contains("required")
}
