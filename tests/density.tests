// A flat face is one patch however densely it's measured, and faces that are apart stay apart.
// Lengths here are in distance tolerances.

import flatpatches { Options, Point }
import math { tau }
import random
import vectors { vec3 }
import ./scenes { between, cube, east, grid, indexes, north, shaken, square, turned, up }

const options = Options {
  distance_tolerance: 1.0,
  angle_tolerance_degrees: 15.0,
  min_patch_size: 50,
}

type Pattern = fine_grid | scattered | scan_lines | rings | passes
type Noise = exact | in_height | in_all_directions

// Returns the places at which a level face is measured.
fn places(edit rng: random.Rng, pattern: Pattern) -> List<Point> {
  match pattern {
    :fine_grid => {
      spacing = between(edit rng, 0.1, 0.6)
      grid(Point.zero(), east * spacing, 60, north * spacing, 60)
    }
    :scattered => {
      side = between(edit rng, 6.0, 30.0)
      List.filled_by(3600, _ => vec3(rng.float(), rng.float(), 0.0) * side)
    }
    :scan_lines => {
      (along, across) = (between(edit rng, 0.03, 0.3), between(edit rng, 0.6, 6.0))
      grid(Point.zero(), east * along, 300, north * across, 12)
    }
    :rings => {
      across = between(edit rng, 0.4, 6.0)
      List.filled_by(3600, i => {
        angle = F64(i % 360) / 360.0 * tau
        vec3(angle.cos(), angle.sin(), 0.0) * (F64(i / 360 + 1) * across)
      })
    }
    :passes => {
      spacing = between(edit rng, 1.0, 100.0)
      grid(Point.zero(), east * spacing, 10, north * spacing, 10).repeat(rng.between(2, 30))
    }
  }
}

// The noise is normal, and goes up to the third of the tolerance that the README advises.
fn measured(edit rng: random.Rng, points: [Point], noise: Noise) -> List<Point> {
  deviation = between(edit rng, 0.02, 0.33) * match noise {
    :exact => Point.zero()
    :in_height => up
    :in_all_directions => east + north + up
  }

  points.map(point => point + vec3(rng.normal(), rng.normal(), rng.normal()) * deviation)
}

// Expects each of some level faces to be a patch, however they're turned, and no other patches.
fn expect_whole(edit rng: random.Rng, faces: [List<Point>]) {
  points = faces.flatten()
  found = flatpatches.segment(turned(edit rng, points), options)
  expect found.patches.size == faces.size and found.creases.is_empty()

  var start = 0
  for face in faces {
    end = start + face.size
    patch =
      found.patches.first_where(patch => start <= patch.members[0] < end) else panic("no patch")
    expect patch.members.all(member => member < end)
    start = end
  }

  // Noise puts a few points beyond the tolerance, or so near it that the fit decides. The patches
  // have to hold 99% of the others.
  missed = found.leftovers.count(index => points[index].z.abs() < 0.8)
  expect 100 * missed <= points.size
}

test "a face is one patch, however densely it's measured" (
  seed: u32,
  pattern: Pattern,
  noise: Noise,
) {
  var rng = random.new(seed)
  face = places(edit rng, pattern)
  noisy = measured(edit rng, face, noise)
  expect_whole(edit rng, [noisy])
}

test "dense faces stay separate across a plain gap" (seed: u32, noise: Noise) {
  var rng = random.new(seed)
  spacing = between(edit rng, 0.15, 0.6)
  face = grid(Point.zero(), east * spacing, 45, north * spacing, 45)
  shift = east * (45.0 * spacing + between(edit rng, 10.0, 20.0))
  noisy = measured(edit rng, face + face.map(point => point + shift), noise)
  expect_whole(edit rng, [noisy[..face.size], noisy[face.size..]])
}

test "clean faces keep a gap that's plain for their spacing, however wide the tolerance" (
  seed: u32,
) {
  var rng = random.new(seed)
  tiles = List.filled_by(4, i => square(vec3(F64(i % 2), F64(i / 2), 0.0) * 20.0, 12)).flatten()
  distance_tolerance = between(edit rng, 0.1, 20.0)
  noisy = shaken(edit rng, tiles, 0.04)
  found = flatpatches.segment(turned(edit rng, noisy), Options { ..options, distance_tolerance })
  expect found.patches.map(patch => patch.members)
    == List.filled_by(4, i => indexes(144 * i, 144 * i + 144))
}

test "a clean cube keeps its faces, however wide the tolerance" (seed: u32) {
  var rng = random.new(seed)
  distance_tolerance = between(edit rng, 0.1, 20.0)
  noisy = shaken(edit rng, cube(14), 0.04)
  found = flatpatches.segment(turned(edit rng, noisy), Options { ..options, distance_tolerance })
  expect found.patches.size == 6 and found.creases.size == 12 and found.leftovers.is_empty()
}

test "rough rims don't join two clean faces across a narrow gap" (seed: u32) {
  var rng = random.new(seed)
  face = grid(east * 2.0, east * 0.15, 50, north * 0.15, 40)
  noisy = (face + face.map(point => point - east * (2.0 * point.x))).map(point => {
    point + up * (rng.normal() * if point.x.abs() < 4.0 { 0.3 } else { 0.02 })
  })

  expect_whole(edit rng, [noisy[..face.size], noisy[face.size..]])
}

// A sparse face's own points come first, and then those of its dense spots or its line.
const sparse_count = 196

// The points from `start` to `end`, and the corners of the square that they were aimed at.
data Spot { start: Int, end: Int, low: Point, high: Point }

data SpottedFace { points: List<Point>, spacing: F64, spots: List<Spot> }

fn Spot.has(self, index: Int) -> Bool { @start <= index < @end }
fn Spot.side(self) -> F64 { @high.x - @low.x }

fn Spot.gap_to(self, low: Point, high: Point) -> F64 {
  (low - @high).max(@low - high).max(Point.zero()).length()
}

fn spotted_face(edit rng: random.Rng, spot_count: Int, noise: Noise) -> SpottedFace {
  spacing = 2.0.pow(between(edit rng, 0.0, 6.0))
  var face = grid(Point.zero(), east * spacing, 14, north * spacing, 14), spots = List<Spot>()
  for _ in 0..spot_count {
    corner = vec3(rng.float(), rng.float(), 0.0) * (10.0 * spacing)
    count = rng.between(3, 40)
    step = spacing * 2.0.pow(between(edit rng, -8.0, 2.0)) / F64(count)
    start = face.size
    face += grid(corner, east * step, count, north * step, count)
    spots.push(Spot { start, end: face.size, low: face[start], high: face[face.size - 1] })
  }

  SpottedFace { points: measured(edit rng, face, noise), spacing, spots }
}

// Whether a point is in a small spot that has another dense area near it.
fn SpottedFace.is_overshadowed(self, index: Int) -> Bool {
  own = @spots.first_where(spot => spot.has(index)) else return false
  own.side() < 2.0 * @spacing
    and @spots.any(
      other => other.start != own.start and other.gap_to(own.low, own.high) < 3.5 * @spacing
    )
}

fn SpottedFace.is_beside_a_spot(self, index: Int) -> Bool {
  index < sparse_count
    and @spots.any(spot => spot.gap_to(@points[index], @points[index]) < 2.0 * @spacing)
}

fn SpottedFace.is_in_a_pinpoint(self, index: Int) -> Bool {
  @spots.any(spot => spot.has(index) and spot.side() < 0.1)
}

// Expects the face to be one patch, apart from what the README's limits allow for.
fn expect_spots_within_limits(edit rng: random.Rng, face: SpottedFace) {
  found = flatpatches.segment(turned(edit rng, face.points), options)
  main = found.patches.find_max_by(patch => patch.members.count(member => member < sparse_count))
    else panic("no patch")

  var strays = copy found.leftovers
  for index, patch in found.patches {
    if index == main { continue }
    expect patch.members.any(member => face.is_overshadowed(member))
    expect patch.members.all(
      member => face.is_overshadowed(member) or face.is_beside_a_spot(member)
    )
    strays += patch.members
  }

  missed =
    strays.filter(index => face.points[index].z.abs() < 0.8 and not face.is_overshadowed(index))
  allowed =
    min(12, missed.count(index => face.is_beside_a_spot(index) or face.is_in_a_pinpoint(index)))
  expect 100 * (missed.size - allowed) <= face.points.size
}

test "dense spots only cost a sparse face what the README's limits say" (seed: u32, noise: Noise) {
  var rng = random.new(seed)
  face = spotted_face(edit rng, each(1..=3), noise)
  expect_spots_within_limits(edit rng, face)
}

// The limits are rare, so these fixed draws get no allowance for them.
test "a sparse face is one patch, however densely a few spots of it are measured" {
  (spot_count, draws) = each((1, 90), (3, 30))
  var rng = random.new(each(0..draws))
  face = spotted_face(edit rng, spot_count, each(Noise.all))
  expect_whole(edit rng, [face.points])
}

test "the draws that meet a limit on dense spots are within it" {
  (seed, spot_count, noise) = each(
    (86695, 1, Noise.exact),     // Sparse points beside a spot are left over.
    (7891, 1, Noise.in_height),  // So is part of a pinpoint,
    (555, 3, Noise.in_height),   // and a whole spot beside another.
    (30, 3, Noise.exact),        // Such a spot is a patch of its own,
    (1330, 3, Noise.in_height),  // or several.
  )
  var rng = random.new(seed)
  face = spotted_face(edit rng, spot_count, noise)
  expect_spots_within_limits(edit rng, face)
}

// Returns a sparse face, and then a dense line across it.
fn face_with_line(edit rng: random.Rng, noise: Noise) -> List<Point> {
  spacing = between(edit rng, 1.0, 8.0)
  face = grid(Point.zero(), east * spacing, 14, north * spacing, 14)
  start = north * (between(edit rng, 4.0, 10.0) * spacing)
  measured(edit rng, face + grid(start, east * (spacing / 100.0), 1400, Point.zero(), 1), noise)
}

// Expects one patch. The README's limits allow a short stretch of the line to be left over.
fn expect_line_within_limits(edit rng: random.Rng, points: [Point]) {
  found = flatpatches.segment(turned(edit rng, points), options)
  expect found.patches.size == 1

  missed = found.leftovers.filter(index => points[index].z.abs() < 0.8)
  places = missed.filter(index => index >= sparse_count).map(index => points[index].x)
  in_one_stretch = places.map(from => places.count(at => from <= at <= from + 3.0)).max() else 0
  expect 100 * (missed.size - min(in_one_stretch, 40)) <= points.size
}

test "a dense scan line doesn't cut a face in two, or stand on it as a wall" (
  seed: u32,
  noise: Noise,
) {
  var rng = random.new(seed)
  noisy = face_with_line(edit rng, noise)
  expect_line_within_limits(edit rng, noisy)
}

// That limit is rare too.
test "a dense scan line is part of its face" {
  var rng = random.new(each(0..90))
  noisy = face_with_line(edit rng, each(Noise.all))
  expect_whole(edit rng, [noisy])
}

test "the draws that meet the limit on dense lines are within it" {
  var rng = random.new(each(16487, 84843))
  noisy = face_with_line(edit rng, :in_all_directions)
  expect_line_within_limits(edit rng, noisy)
}

test "a scan line isn't taken for a step because a piece of the face beside it grew tilted" {
  (seed, noise) = each(
    (9166, Noise.in_height),
    (21218, Noise.in_height),
    (27230, Noise.in_height),
    (35210, Noise.in_height),
    (2784, Noise.in_all_directions),
    (4188, Noise.in_all_directions),
    (27490, Noise.in_all_directions),
    (39238, Noise.in_all_directions),
  )
  var rng = random.new(seed)
  noisy = face_with_line(edit rng, noise)
  expect_whole(edit rng, [noisy])
}
