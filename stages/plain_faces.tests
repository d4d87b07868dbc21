import math { tau }
import random
import vectors { vec3 }
import ../geometry/planes { Point }
import ../tests/proposals { proposed }
import ../tests/scenes { east, grid, north, shaken, square, up }

// Returns whether each part is plainly a face, for a distance tolerance of 10.
fn verdicts(parts: [List<Point>]) -> List<Bool> {
  (cloud, regions) = proposed(parts)
  among(cloud, Tolerance(10.0, 15.0), 50, regions).members().map(sites => not sites.is_empty())
}

test "a strip is a face if it's broader than noise could be" {
  expect verdicts([grid(Point.zero(), east, 100, north, 22)]) == [true]
  expect verdicts([grid(Point.zero(), east, 100, north, 12)]) == [false]
}

test "a slice of noise isn't a face, however broad it is" {
  var rng = random.new(1)
  expect verdicts([shaken(edit rng, square(Point.zero(), 50), 6.0)]) == [false]
}

test "one scan line isn't a face, even if it's a ring" {
  ring = List.filled_by(
    1000,
    i => vec3((F64(i) * tau / 1000.0).cos(), (F64(i) * tau / 1000.0).sin(), 0.0) * 50.0,
  )
  expect verdicts([ring]) == [false]
}

test "a tiny square is a face if it stands alone and is large enough for a patch" {
  expect verdicts([square(Point.zero(), 8), square(east * 40.0, 7)]) == [true, false]
  expect verdicts([square(Point.zero(), 8), square(east * 8.0, 8)]) == [false, false]
}

test "a narrow strip is a face between two levels, but not across one" {
  floor = square(east * -30.0, 30)
  riser = grid(Point.zero(), north, 30, up, 10)
  expect verdicts([floor, riser, square(up * 10.0, 30)]) == [true, true, true]
  expect verdicts([floor, riser, square(Point.zero(), 30)]) == [true, false, true]
}
