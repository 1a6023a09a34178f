// The geometry that the other tests judge layouts by.
import ./helpers/polygons { moved, rectangle, separation }

test "the geometry tells a near miss from an overlap" {
  bar = rectangle(100.0, 10.0, -30.0)
  expect separation(bar, moved(bar, 22.0, 0.0)).is_near(1.0, 1e-9)
  expect separation(bar, moved(bar, -18.0, 0.0)).is_near(-1.0, 1e-9)
}
