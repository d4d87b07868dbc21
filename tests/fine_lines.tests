// The space between scan lines is part of their face, however close the points along them are.

import flatpatches { Point }
import random
import ./faces { expect_solid_face, options }
import ./scenes { between, blurred, east, grid, moved, north, stepped, turned, up }

const length = 0.4

// Returns some lines with from 4 to 20 points to a tolerance, which may be noisy.
fn fine_lines(edit rng: random.Rng, apart: F64, count: Size) -> List<Point> {
  columns = (160.0 * 5.0.pow(rng.float().powi(2))).to_int() else panic("no columns")
  places = grid(Point.zero(), east * (length / F64(columns)), columns, north * apart, count)
  noise = [Point.zero(), up, east + north + up][rng.below(3)] * between(edit rng, 0.0, 0.002)
  blurred(edit rng, places, noise)
}

test "two noisy scans make a solid face, though each line nearly touches the other's" {
  (step, apart, shift) = each((0.002, 0.08, 0.008), (0.001, 0.05, 0.005))
  var rng = random.new(each(1..=3))
  lines = stepped(6.0 * apart, step, apart)
  points = blurred(edit rng, lines + moved(lines, north * shift), (east + north + up) * step)
  expect_solid_face(points, 6.0 * apart * (6.0 * apart + shift + 4.0 * step))
}

fn expect_solid_lines(edit rng: random.Rng, apart: F64) {
  lines = fine_lines(edit rng, apart, 8)
  expect_solid_face(
    if rng.chance(0.5) { lines } else { turned(edit rng, lines) },
    length * 7.0 * apart,
  )
}

test "fine lines that are a few tolerances apart are one solid face" (seed: u32) {
  var rng = random.new(seed)
  expect_solid_lines(edit rng, apart: between(edit rng, 0.04, 0.08))
}

test "so are fine lines that a coarser scan would join" (seed: u32) {
  var rng = random.new(seed)
  expect_solid_lines(edit rng, apart: between(edit rng, 0.08, 0.4))
}

test "the space between them reaches their ends, though the last anchors have no runs" {
  var rng = random.new(308)
  expect_solid_lines(edit rng, apart: between(edit rng, 0.08, 0.4))
}

test "two faces of fine lines stay separate across a plain gap" (seed: u32) {
  var rng = random.new(seed)
  apart = between(edit rng, 0.08, 0.25)
  face = fine_lines(edit rng, apart, 5)
  points = face + moved(face, north * (apart * between(edit rng, 6.5, 10.0)))
  found = flatpatches.segment(turned(edit rng, points), options)
  expect found.patches.size == 2
  expect found.patches.all(patch => 100 * patch.members.size >= 99 * face.size)
}

test "an opening in fine lines is still a hole" (seed: u32) {
  var rng = random.new(seed)
  apart = between(edit rng, 0.02, 0.04)
  lines = fine_lines(edit rng, apart, 12)
    .filter(point => not (0.08 < point.x < 0.32 and 3.0 < point.y / apart < 9.0))
  [patch] =
    flatpatches.segment(turned(edit rng, lines), options).patches else panic("not one patch")
  expect patch.boundary.holes.size == 1
}
