// An opening or a gap that's plain without a bar or two is still one with them.

import flatpatches { Point }
import random
import vectors { vec3 }
import ./faces { expect_equal_faces, options }
import ./scenes { blurred, east, grid, moved, north, up }

// Returns a level grid with a point at zero, and at each step from there up to a corner.
fn level(corner: Point, step: Point) -> List<Point> {
  count = (corner / step).map(steps => steps + 1.5)
  grid(
    vec3(step.x, step.y, 0.0) / -2.0,
    east * step.x,
    count.x.to_int() else panic("no step"),
    north * step.y,
    count.y.to_int() else panic("no step"),
  )
}

fn even(length: F64, width: F64, step: F64) -> List<Point> {
  level(vec3(length, width, 0.0), vec3(step, step, 1.0))
}

test "two bars leave a window its three panes" {
  points = even(4.0, 3.0, 0.05)
    .filter(point => {
      not (1.01 < point.x < 2.99 and 1.01 < point.y < 1.99)
        or [1.65, 2.35].any(x => point.x.is_near(x, 0.01))
    })
    .map(point => vec3(point.x, 0.0, point.y))

  expect points.size == 4238
  [patch] = flatpatches.segment(points, options).patches else panic("not one patch")
  expect 1 <= patch.boundary.holes.size <= 3 and patch.net_area().is_near(10.0, 0.2)
}

test "a cable doesn't join two plates" {
  var rng = random.new(each(1..=5))
  plate = even(1.0, 1.0, 0.01)
  places = plate + moved(plate, east * 2.0) + moved(even(0.0, 1.0, 0.01), east * 1.5)
  expect places.size == 20_503
  found = flatpatches.segment(blurred(edit rng, places, (east + north + up) * 0.002), options)
  expect found.patches.size == 2
  expect found.patches.all(patch => 0.98 <= patch.net_area() <= 1.05)
}

test "nine lines do join two dense parts" {
  dense = even(2.0, 1.0, 0.02)
  lines = moved(level(vec3(2.0, 1.6, 0.0), vec3(0.02, 0.2, 1.0)), north * 1.2)
  points = dense + lines + moved(dense, north * 3.0)
  expect points.size == 11_211
  expect_equal_faces(points, count: 1, holes: 0, area: 8.0)
}
