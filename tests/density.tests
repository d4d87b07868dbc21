// A flat face is one patch however densely it's measured, and faces that are apart stay apart.
// Lengths here are in distance tolerances.

import flatpatches { Options, Point }
import math { tau }
import random
import vectors { vec3 }
import ./scenes { cube, east, grid, indexes, north, shaken, square, turned, up }

const options = Options {
  distance_tolerance: 1.0,
  angle_tolerance_degrees: 15.0,
  min_patch_size: 50,
}

type Pattern = fine_grid | scattered | scan_lines | rings | passes
type Noise = exact | in_height | in_all_directions

fn between(edit rng: random.Rng, low: F64, high: F64) -> F64 { low + (high - low) * rng.float() }

// Returns the places at which a level face is measured.
fn places(edit rng: random.Rng, pattern: Pattern) -> List<Point> {
  match pattern {
    :fine_grid => {
      spacing = between(edit rng, 0.1, 0.6)
      grid(Point.zero(), east * spacing, 60, north * spacing, 60)
    }
    :scattered => {
      side = between(edit rng, 6.0, 30.0)
      List.filled_by(3600, _ => vec3(rng.float(), rng.float(), 0.0) * side)
    }
    :scan_lines => {
      (along, across) = (between(edit rng, 0.03, 0.3), between(edit rng, 0.6, 6.0))
      grid(Point.zero(), east * along, 300, north * across, 12)
    }
    :rings => {
      across = between(edit rng, 0.4, 6.0)
      List.filled_by(3600, i => {
        angle = F64(i % 360) / 360.0 * tau
        vec3(angle.cos(), angle.sin(), 0.0) * (F64(i / 360 + 1) * across)
      })
    }
    :passes => {
      spacing = between(edit rng, 1.0, 100.0)
      grid(Point.zero(), east * spacing, 10, north * spacing, 10).repeat(rng.between(2, 30))
    }
  }
}

// The noise is normal, and goes up to the third of the tolerance that the README advises.
fn measured(edit rng: random.Rng, points: [Point], noise: Noise) -> List<Point> {
  deviation = between(edit rng, 0.02, 0.33) * match noise {
    :exact => Point.zero()
    :in_height => up
    :in_all_directions => east + north + up
  }

  points.map(point => point + vec3(rng.normal(), rng.normal(), rng.normal()) * deviation)
}

// Expects each of some level faces to be a patch, however they're turned, and no other patches.
fn expect_whole(edit rng: random.Rng, faces: [List<Point>]) {
  points = faces.flatten()
  found = flatpatches.segment(turned(edit rng, points), options)
  expect found.patches.size == faces.size and found.creases.is_empty()

  var start = 0
  for face in faces {
    end = start + face.size
    patch =
      found.patches.first_where(patch => start <= patch.members[0] < end) else panic("no patch")
    expect patch.members.all(member => member < end)
    start = end
  }

  // Noise puts a few points beyond the tolerance, or so near it that the fit decides. The patches
  // have to hold 99% of the others.
  missed = found.leftovers.count(index => points[index].z.abs() < 0.8)
  expect 100 * missed <= points.size
}

test "a face is one patch, however densely it's measured" (
  seed: u32,
  pattern: Pattern,
  noise: Noise,
) {
  var rng = random.new(seed)
  face = places(edit rng, pattern)
  noisy = measured(edit rng, face, noise)
  expect_whole(edit rng, [noisy])
}

test "dense faces stay separate across a plain gap" (seed: u32, noise: Noise) {
  var rng = random.new(seed)
  spacing = between(edit rng, 0.15, 0.6)
  face = grid(Point.zero(), east * spacing, 45, north * spacing, 45)
  shift = east * (45.0 * spacing + between(edit rng, 10.0, 20.0))
  noisy = measured(edit rng, face + face.map(point => point + shift), noise)
  expect_whole(edit rng, [noisy[..face.size], noisy[face.size..]])
}

test "clean faces keep a gap that's plain for their spacing, however wide the tolerance" (
  seed: u32,
) {
  var rng = random.new(seed)
  tiles = List.filled_by(4, i => square(vec3(F64(i % 2), F64(i / 2), 0.0) * 20.0, 12)).flatten()
  distance_tolerance = between(edit rng, 0.1, 20.0)
  noisy = shaken(edit rng, tiles, 0.04)
  found = flatpatches.segment(turned(edit rng, noisy), Options { ..options, distance_tolerance })
  expect found.patches.map(patch => patch.members)
    == List.filled_by(4, i => indexes(144 * i, 144 * i + 144))
}

test "a clean cube keeps its faces, however wide the tolerance" (seed: u32) {
  var rng = random.new(seed)
  distance_tolerance = between(edit rng, 0.1, 20.0)
  noisy = shaken(edit rng, cube(14), 0.04)
  found = flatpatches.segment(turned(edit rng, noisy), Options { ..options, distance_tolerance })
  expect found.patches.size == 6 and found.creases.size == 12 and found.leftovers.is_empty()
}

test "rough rims don't join two clean faces across a narrow gap" (seed: u32) {
  var rng = random.new(seed)
  face = grid(east * 2.0, east * 0.15, 50, north * 0.15, 40)
  noisy = (face + face.map(point => point - east * (2.0 * point.x))).map(point => {
    point + up * (rng.normal() * if point.x.abs() < 4.0 { 0.3 } else { 0.02 })
  })

  expect_whole(edit rng, [noisy[..face.size], noisy[face.size..]])
}

test "a sparse face is one patch, however densely one spot of it is measured" (
  seed: u32,
  noise: Noise,
) {
  var rng = random.new(seed)
  spacing = 2.0.pow(between(edit rng, 0.0, 6.0))
  var face = grid(Point.zero(), east * spacing, 14, north * spacing, 14)
  corner = vec3(rng.float(), rng.float(), 0.0) * (10.0 * spacing)
  count = rng.between(3, 40)
  step = spacing * 2.0.pow(between(edit rng, -8.0, 2.0)) / F64(count)
  face += grid(corner, east * step, count, north * step, count)
  noisy = measured(edit rng, face, noise)
  expect_whole(edit rng, [noisy])
}

// Returns a sparse face, and then a dense line across it.
fn face_with_line(edit rng: random.Rng, noise: Noise) -> List<Point> {
  spacing = between(edit rng, 1.0, 8.0)
  face = grid(Point.zero(), east * spacing, 14, north * spacing, 14)
  start = north * (between(edit rng, 4.0, 10.0) * spacing)
  measured(edit rng, face + grid(start, east * (spacing / 100.0), 1400, Point.zero(), 1), noise)
}

test "a dense scan line doesn't cut a face in two, or stand on it as a wall" (
  seed: u32,
  noise: Noise,
) {
  var rng = random.new(seed)
  noisy = face_with_line(edit rng, noise)
  expect_whole(edit rng, [noisy])
}

test "a scan line isn't taken for a step because a piece of the face beside it grew tilted" {
  (seed, noise) = each(
    (9166, Noise.in_height),
    (21218, Noise.in_height),
    (27230, Noise.in_height),
    (35210, Noise.in_height),
    (2784, Noise.in_all_directions),
    (4188, Noise.in_all_directions),
    (27490, Noise.in_all_directions),
    (39238, Noise.in_all_directions),
  )
  var rng = random.new(seed)
  noisy = face_with_line(edit rng, noise)
  expect_whole(edit rng, [noisy])
}
