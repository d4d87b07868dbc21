// An opening that's plain without a few stray points is still one with them.

import flatpatches { Patch, Point }
import random
import vectors { vec3 }
import ./faces { options }
import ./rings { expect_sound_boundary }
import ./scenes { between, east, grid, north, scattered, turned, up }

// An opening in a wall at y = 0, with the ranges of x and z that are given.
data Opening { x: (F64, F64), z: (F64, F64) }

const window = Opening { x: (1.0, 3.0), z: (1.0, 2.0) }

fn Opening.cut_from(self, points: [Point]) -> List<Point> {
  points.filter(point => {
    not (@x.0 + 1e-9 < point.x < @x.1 - 1e-9 and @z.0 + 1e-9 < point.z < @z.1 - 1e-9)
  })
}

// Returns a wall of 4 by 3, with a point at every 0.05.
fn even_wall() -> List<Point> { grid((east + up) * -0.025, east * 0.05, 81, up * 0.05, 61) }

fn only_patch(points: [Point]) -> Patch {
  [patch] = flatpatches.segment(points, options).patches else panic("not one patch")
  expect_sound_boundary(patch, points, options.distance_tolerance)
  patch
}

test "two specks don't close a window" {
  patch = only_patch(window.cut_from(even_wall()) + [vec3(1.2, 0.0, 1.5), vec3(1.5, 0.0, 1.5)])
  expect patch.boundary.holes.size == 1 and 9.9 <= patch.net_area() <= 10.5
}

test "nor does one close a small window" {
  small = Opening { x: (1.0, 1.8), z: (1.0, 1.8) }
  patch = only_patch(small.cut_from(even_wall()) + [vec3(1.2, 0.0, 1.4)])
  expect patch.boundary.holes.size == 1 and 11.3 <= patch.net_area() <= 11.6
}

test "a glazing bar still divides a window, even if it's coarser than the wall" {
  (step, count) = each((0.05, 19), (0.1, 9))
  bar = grid(vec3(2.0, 0.0, 1.0 + step / 2.0), Point.zero(), 1, up * step, count)
  patch = only_patch(window.cut_from(even_wall()) + bar)
  expect patch.boundary.holes.size == 2 and patch.net_area().is_near(10.0, 0.2)
}

fn Opening.strays(self, edit rng: random.Rng) -> List<Point> {
  List.filled_by(
    rng.between(1, 6),
    _ => vec3(between(edit rng, @x.0, @x.1), 0.0, between(edit rng, @z.0, @z.1)),
  )
}

type Pattern = even | at_random | lines

test "a few strays anywhere in a window only dent it, however the wall is measured" (
  seed: u32,
  pattern: Pattern,
) {
  var rng = random.new(seed)
  wall = match pattern {
    :even => even_wall()
    :at_random => scattered(edit rng, Point.zero(), east * 4.0, up * 3.0, 400.0, 0.002)
    :lines => grid(vec3(-0.01, 0.0, -0.05), east * 0.02, 201, up * 0.1, 31)
  }

  points = window.cut_from(wall) + window.strays(edit rng)
  patch = only_patch(turned(edit rng, points))
  expect patch.boundary.holes.size == 1 and 9.7 <= patch.net_area() <= 10.7
}

test "a few strays anywhere in a doorway don't take the crease across it" (seed: u32) {
  var rng = random.new(seed)
  doorway = Opening { x: (1.0, 1.9), z: (0.0, 2.0) }
  wall = grid(east * -0.025, east * 0.05, 61, up * 0.05, 50)
  floor = grid(east * -0.025, east * 0.05, 61, north * 0.05, 10)
  points = doorway.cut_from(wall) + floor + doorway.strays(edit rng)
  found = flatpatches.segment(turned(edit rng, points), options)
  expect found.patches.size == 2 and found.creases.size == 2
  expect found.patches[0].net_area() < 6.4
}
