// A face that's measured by scan lines is one patch, with its creases, however many tolerances
// apart the lines are. What's right comes from how each scene was built, and not from its links.

import flatpatches { Options, Point, Segmentation }
import random
import vectors { vec3 }
import ./scenes { east, grid, north, up }

const options = Options {
  distance_tolerance: 0.006,
  angle_tolerance_degrees: 15.0,
  min_patch_size: 100,
}

// Returns lines that run along x, with a point every 0.005. Each starts `apart` from the last.
fn lines(first: Point, apart: Point, count: Size, length: Size) -> List<Point> {
  grid(first - (east * 0.005 + apart) / 2.0, east * 0.005, length, apart, count)
}

// Adds noise in one direction.
fn noisy(edit rng: random.Rng, points: [Point], direction: Point) -> List<Point> {
  points.map(point => point + direction * (rng.normal() * 0.002))
}

// Expects a patch for each face, with 99% of its points, and no other patches. The faces' points
// were given in order.
fn expect_faces(found: Segmentation, faces: [List<Point>]) {
  expect found.patches.size == faces.size

  var start = 0
  for face in faces {
    end = start + face.size
    expect found.patches.any(patch => {
      100 * patch.members.count(member => start <= member < end) >= 99 * face.size
    })

    start = end
  }
}

fn expect_separate(faces: [List<Point>]) {
  found = flatpatches.segment(faces.flatten(), options)
  expect_faces(found, faces)
  expect found.creases.is_empty()
  expect found.patches.all(patch => {
    patch.members.all(member => member / faces[0].size == patch.members[0] / faces[0].size)
  })
}

fn plate(edit rng: random.Rng, y: F64) -> List<Point> {
  noisy(edit rng, lines(north * y, north * 0.1, 20, 800), up)
}

test "a plate whose lines are twenty times as far apart as their points is one patch" {
  var rng = random.new(each(1..=3))
  expect_separate([plate(edit rng, 0.0)])
}

test "two such plates stay separate across a gap that's plainly wider" {
  var rng = random.new(each(1..=3))
  expect_separate([plate(edit rng, 0.0), plate(edit rng, 2.7)])
}

test "two even grids stay separate across a gap of five spacings" {
  var rng = random.new(each(1..=3))
  tile = grid(vec3(-0.025, -0.025, 0.0), east * 0.05, 30, north * 0.05, 30)
  moved = tile.map(point => point + east * 1.7)
  expect_separate([noisy(edit rng, tile, up), noisy(edit rng, moved, up)])
}
