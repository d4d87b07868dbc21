// Checks that a crease stops at each opening and nowhere else, however its line is measured. What's
// right comes from how each scene was built, and not from its links.

import random
import vectors { vec3 }
import ../flatpatches { Options, Point, Segmentation }
import ./scenes { east, grid, north, shaken, turned, up }

const options = Options {
  distance_tolerance: 0.006,
  angle_tolerance_degrees: 15.0,
  min_patch_size: 100,
}

// Returns where the creases start and end along x, in order and to six places.
fn ends_of(found: Segmentation) -> List<F64> {
  found.creases
    .flat_map(crease => [crease.start.x, crease.end.x])
    .map(x => x.round_to(6))
    .sorted_by(x => x)
}

// Returns a floor and a wall whose points are 0.05 apart up to x = 3, and 0.4 apart from there on.
fn fine_and_coarse() -> List<Point> {
  fine = List.filled_by(61 * 60, i => (F64(i / 60) * 0.05, F64(i % 60 + 1) * 0.05))
  coarse = List.filled_by(20 * 8, i => (3.4 + F64(i / 8) * 0.4, F64(i % 8 + 1) * 0.4))
  (fine + coarse).flat_map(((x, t)) => [vec3(x, t, 0.0), vec3(x, 0.0, t)])
}

test "a doorway in the fine part of a wall isn't closed by the coarse part" {
  points = fine_and_coarse().filter(point => not (1.01 < point.x < 1.89 and 0.0 < point.z < 2.01))
  found = flatpatches.segment(points, options)
  expect points.size == 6960 and found.patches.size == 2
  expect ends_of(found) == [0.0, 1.0, 1.9, 11.0]
}

test "an edge that gets coarse all at once is one crease" {
  found = flatpatches.segment(fine_and_coarse(), options)
  expect found.patches.size == 2 and ends_of(found) == [0.0, 11.0]
}

// The generated edges run along x, between a floor and a wall.
type Face = floor | wall

fn Face.away_from_edge(self) -> Point {
  if self is :floor { north } else { up }
}

// Expects two faces, with creases that start and end at each of some places along x in turn. Each
// place comes with how far off it may be. The scene is turned first.
fn expect_ends(edit rng: random.Rng, points: [Point], ends: [(F64, F64)]) {
  all = turned(edit rng, [east] + points)
  found = flatpatches.segment(all[1..], options)
  expect found.patches.size == 2

  along = found.creases
    .flat_map(crease => [crease.start.dot(all[0]), crease.end.dot(all[0])])
    .sorted_by(x => x)
  expect along.size == ends.size
  for i, (x, margin) in ends { expect along[i].is_near(x, margin) }
}

// A stretch of an edge, with how many times coarser it is than the finest. It may have an opening
// in either face, or in both.
data Stretch { coarseness: Int where 1 <= it <= 8, is_open_in_floor: Bool, is_open_in_wall: Bool }

const finest = 0.04
const face_depth = 64

// Returns a stretch of one face, which has some columns missing from its first five rows.
fn panel(face: Face, start: F64, coarseness: Int, columns: Int, gap: (Int, Int)?) -> List<Point> {
  spacing = finest * F64(coarseness)
  away = face.away_from_edge()
  grid(east * start, east * spacing, columns, away * spacing, face_depth / max(coarseness, 2))
    .filter(point => {
      (from, to) = gap else return true
      not (F64(from) < (point.x - start) / spacing < F64(to) and point.dot(away) < 5.0 * spacing)
    })
}

test "a crease stops at each opening and nowhere else, however the rest of it is measured" (
  seed: u32,
  stretches: [Stretch; 3],
) {
  var rng = random.new(seed), points = List<Point>(), ends = List<(F64, F64)>(), start = 0.0
  for i, stretch in stretches {
    spacing = finest * F64(stretch.coarseness)
    from = rng.between(6, 9)
    to = from + rng.between(9, 16)
    columns = to + rng.between(6, 9)
    for (face, is_open) in [
      (Face.floor, stretch.is_open_in_floor),
      (Face.wall, stretch.is_open_in_wall),
    ] {
      points += panel(
        face,
        start,
        stretch.coarseness,
        columns,
        if is_open { (from, to) } else { none },
      )
    }

    // A crease ends level with a column.
    var last_columns = List<Int>()
    if i == 0 { last_columns.push(0) }
    if stretch.is_open_in_floor or stretch.is_open_in_wall { last_columns += [from - 1, to] }
    if i == stretches.size - 1 { last_columns.push(columns - 1) }
    ends += last_columns.map(column => (start + (F64(column) + 0.5) * spacing, 0.01))
    start += F64(columns) * spacing
  }

  expect_ends(edit rng, shaken(edit rng, points, 0.002), ends)
}

// Returns the points of a tripod's scan that are on the floor and the wall from x = -3 to 3, within
// 1 of their edge. The floor's scan lines are circles, which run beside the edge at x = 0.
fn tripod_scan(distance: F64, step_degrees: F64) -> List<Point> {
  tripod = vec3(0.0, distance, 1.5)
  step = step_degrees.to_radians()
  grid(vec3(-1.0, -0.8, 0.0), east * step, steps_in(2.0, step), north * step, steps_in(0.8, step))
    .map(angles => {
      (around, above) = (angles.x, angles.y)
      ray = vec3(above.cos() * around.sin(), -above.cos() * around.cos(), above.sin())
      tripod + ray * min(-tripod.y / ray.y, -tripod.z / ray.z)
    })
    .filter(point => point.x.abs() < 3.0 and point.y < 1.0 and point.z < 1.0)
}

fn steps_in(angle: F64, step: F64) -> Int { (angle / step).to_int() else panic("no step") }

test "a crease stops at a doorway and nowhere else, where a scan line runs beside it" (
  seed: u32,
  has_doorway: Bool,
) {
  var rng = random.new(seed)
  (distance, step) = (3.0 + 3.0 * rng.float(), 0.3 + 0.3 * rng.float())
  from = rng.float() * 1.5 - 1.2
  to = from + 0.9
  points = tripod_scan(distance, step).filter(point => {
    not (has_doorway and point.y < 1e-9 and from < point.x < to and point.z < 0.6)
  })

  // The wall's points are up to 0.07 apart by the doorway. The crease's outer ends are at the last
  // scan lines to cross the edge.
  sides = if has_doorway { [(from, 0.1), (to, 0.1)][..] } else { [] }
  expect_ends(edit rng, shaken(edit rng, points, 0.002), [(-3.0, 0.6)] + sides + [(3.0, 0.6)])
}

test "an edge whose points are at random is one crease, as they thin out" (seed: u32) {
  var rng = random.new(seed)
  neighbor_count = [8, 16, 24][rng.below(3)]

  // The spacing grows from 0.04 to 0.2 along the edge.
  var points = List<Point>()
  for _ in 0..25_000 {
    x = rng.float() * 12.0
    face = if rng.chance(0.5) { Face.floor } else { :wall }
    point = east * x + face.away_from_edge() * (rng.float() * 1.67)
    if rng.chance((1.0 + x / 3.0).powi(-2)) { points.push(point) }
  }

  found =
    flatpatches.segment(shaken(edit rng, points, 0.002), Options { ..options, neighbor_count })
  [start, end] = ends_of(found) else panic("not one crease")
  expect start < 0.5 and end > 10.0
}

// Returns a floor and a wall whose points are closer than their noise, with a doorway that starts
// at x = 12. Its lengths are in tolerances, and so are those of the tests that follow.
fn noisy_doorway(edit rng: random.Rng, spacing: F64, noise: F64, width: F64) -> List<Point> {
  columns = steps_in(24.0 + width, spacing)
  floor = grid(Point.zero(), east * spacing, columns, north * spacing, steps_in(8.0, spacing))
  wall = grid(Point.zero(), east * spacing, columns, up * spacing, steps_in(19.0, spacing))
    .filter(point => not (12.0 < point.x < 12.0 + width and point.z < 12.0))
  (floor + wall).map(point => point + vec3(rng.normal(), rng.normal(), rng.normal()) * noise)
}

const unit_options = Options { ..options, distance_tolerance: 1.0 }

test "a doorway that's seventy points wide isn't closed because the scan is noisy" {
  var rng = random.new(1)
  points = noisy_doorway(edit rng, spacing: 0.2, noise: 0.33, width: 14.0)
  found = flatpatches.segment(points, unit_options)
  expect found.patches.size == 2 and found.creases.size == 2

  ends = ends_of(found)
  expect ends[1].is_near(12.0, 3.0) and ends[2].is_near(26.0, 3.0)
}

test "a crease stops at a doorway, however dense and noisy the scan is" (seed: u32) {
  var rng = random.new(seed)
  (spacing, noise) = (0.2 + 0.8 * rng.float().powi(4), 0.33 * rng.float().sqrt())
  width = 15.0 + 3.0 * rng.float()
  found = flatpatches.segment(noisy_doorway(edit rng, spacing, noise, width), unit_options)
  expect found.patches.size == 2 and found.creases.size == 2

  // README.md's limits let a crease run a little way into the doorway.
  ends = ends_of(found)
  expect 11.0 < ends[1] < 18.0 and 6.0 + width < ends[2] < 13.0 + width
}

// Only wide links join the lines, and the gaps between those mustn't be taken for openings.
test "an edge that dense scan lines run across is one crease" (seed: u32) {
  var rng = random.new(seed)
  apart = 1.0 + 7.0 * rng.float()
  points = [north, up].flat_map(away => grid(Point.zero(), east * apart, 14, away * 0.25, 120))
  noisy = shaken(edit rng, points, 0.5 * rng.float())
  [start, end] = ends_of(flatpatches.segment(noisy, unit_options)) else panic("not one crease")
  expect start < 2.0 * apart and end > 12.0 * apart
}
