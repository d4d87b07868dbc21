// Measuring the same places again gives the answer that one reading does.

import flatpatches { Options, Point }
import random
import ./faces { expect_equal_faces, expect_solid_face, options }
import ./scenes {
  between, blurred, east, grid, moved, north, scattered, shaken, stepped, turned, up,
}

fn read_again(places: [Point], times: Size) -> List<Point> {
  List.filled_by(times, k => moved(places, up * (0.0002 * F64(k)))).flatten()
}

test "a floor of scan lines is one patch when it's read again" {
  (apart, times) = each((0.2, 5), (0.4, 3))
  expect_equal_faces(read_again(stepped(2.0, 0.02, apart), times), count: 1, holes: 0, area: 4.0)
}

test "two such floors stay separate" {
  floor = read_again(stepped(2.0, 0.02, 0.2), 5)
  expect_equal_faces(floor + moved(floor, north * 3.0), count: 2, holes: 0, area: 4.0)
}

test "so is one whose points are too far apart to be thinned" {
  expect_equal_faces(read_again(stepped(4.0, 0.05, 1.0), 3), count: 1, holes: 0, area: 16.0)
}

test "places at random get no holes when each is read three times" {
  var rng = random.new(each(1..=3))
  places = scattered(edit rng, Point.zero(), east * 4.0, north * 4.0, 400.0, 0.0)
  expect_solid_face(blurred(edit rng, places.repeat(3), (east + north + up) * 0.001), 15.8)
}

type Pattern = even | lines | at_random

// Returns a floor with a hole and a wall that stands on it, whose places are about 1 apart.
fn scene(edit rng: random.Rng, pattern: Pattern) -> List<Point> {
  (apart, side) = if pattern is :lines { (between(edit rng, 4.0, 8.0), 64) } else { (1.0, 20) }
  (rows, width) = if pattern is :lines { (9, 9.0 * apart) } else { (side, F64(side)) }
  var places = List<Point>()
  for (away, count) in [(north, rows), (up, rows / 2)] {
    places += if pattern is :at_random {
      scattered(edit rng, Point.zero(), east * F64(side), away * F64(count), 1.0, 0.0)
    } else {
      shaken(edit rng, grid(Point.zero(), east, side, away * apart, count), 0.01)
    }
  }

  places.filter(place => {
    pattern is :at_random
      or not (0.25 < place.x / F64(side) < 0.75 and 0.25 < place.y / width < 0.75)
  })
}

fn expect_as_one_reading(seed: u32, pattern: Pattern) {
  var rng = random.new(seed)
  spacing = 0.01 * 15.0.pow(rng.float())
  drawn = scene(edit rng, pattern)
  places = turned(edit rng, drawn.map(place => place * spacing))
  (times, noise) = (rng.between(2, 8), min(0.002, 0.01 * spacing) * rng.float())
  readings = blurred(edit rng, places.repeat(times), (east + north + up) * noise)

  once = flatpatches.segment(places, options)
  again = flatpatches.segment(readings, Options { ..options, min_patch_size: 100 * times })
  expect again.patches.size == once.patches.size and again.creases.size == once.creases.size
  for patch in once.patches {
    same = again.patches.max_by(other => other.plane.normal.dot(patch.plane.normal).abs())
      else panic("none")
    expect same.boundary.holes.size == patch.boundary.holes.size
    expect same.net_area().is_near(patch.net_area(), 0.1 * patch.net_area())
    expect 10 * same.members.size >= 9 * times * patch.members.size
  }
}

test "readings that differ by a little noise give the faces, creases and holes that one does" (
  seed: u32,
  pattern: Pattern,
) {
  expect_as_one_reading(seed, pattern)
}

test "so do those of places that are within two tolerances of each other" {
  expect_as_one_reading(each(390, 392), :at_random)
}

test "small clean things aren't taken for readings, however wide the tolerance" {
  tile = grid(Point.zero(), east, 5, north, 5)
  points =
    grid(Point.zero(), east * 100.0, 5, north * 100.0, 5).flat_map(corner => moved(tile, corner))
  found =
    flatpatches.segment(points, Options { ..options, distance_tolerance: 5.0, min_patch_size: 25 })
  expect found.patches.size == 25
}
