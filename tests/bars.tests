// An opening or a gap that's plain without a bar or two is still one with them.

import flatpatches { Point, Segmentation }
import random
import vectors { vec3 }
import ./faces { expect_equal_faces, expect_solid_face, options }
import ./scenes { between, blurred, east, grid, moved, north, scattered, turned, up }

// Returns a level grid with a point at zero, and at each step from there up to a corner.
fn level(corner: Point, step: Point) -> List<Point> {
  count = (corner / step).map(steps => steps + 1.5)
  grid(
    vec3(step.x, step.y, 0.0) / -2.0,
    east * step.x,
    count.x.to_int() else panic("no step"),
    north * step.y,
    count.y.to_int() else panic("no step"),
  )
}

fn even(length: F64, width: F64, step: F64) -> List<Point> {
  level(vec3(length, width, 0.0), vec3(step, step, 1.0))
}

test "two bars leave a window its three panes" {
  points = even(4.0, 3.0, 0.05)
    .filter(point => {
      not (1.01 < point.x < 2.99 and 1.01 < point.y < 1.99)
        or [1.65, 2.35].any(x => point.x.is_near(x, 0.01))
    })
    .map(point => vec3(point.x, 0.0, point.y))

  expect points.size == 4238
  [patch] = flatpatches.segment(points, options).patches else panic("not one patch")
  expect 1 <= patch.boundary.holes.size <= 3 and patch.net_area().is_near(10.0, 0.2)
}

test "a cable doesn't join two plates" {
  var rng = random.new(each(1..=5))
  plate = even(1.0, 1.0, 0.01)
  places = plate + moved(plate, east * 2.0) + moved(even(0.0, 1.0, 0.01), east * 1.5)
  expect places.size == 20_503
  found = flatpatches.segment(blurred(edit rng, places, (east + north + up) * 0.002), options)
  expect found.patches.size == 2
  expect found.patches.all(patch => 0.98 <= patch.net_area() <= 1.05)
}

test "nine lines do join two dense parts" {
  dense = even(2.0, 1.0, 0.02)
  lines = moved(level(vec3(2.0, 1.6, 0.0), vec3(0.02, 0.2, 1.0)), north * 1.2)
  points = dense + lines + moved(dense, north * 3.0)
  expect points.size == 11_211
  expect_equal_faces(points, count: 1, holes: 0, area: 8.0)
}

// Bars run along y. So do the scan lines that are `along` them.
type Pattern = even | at_random | along | across

// Returns a face whose points, or else whose lines, are some way apart.
fn face_of(edit rng: random.Rng, pattern: Pattern, corner: Point, apart: F64) -> List<Point> {
  step = apart / between(edit rng, 2.0, 6.0)
  match pattern {
    :even => even(corner.x, corner.y, apart)
    :at_random =>
      scattered(edit rng, Point.zero(), east * corner.x, north * corner.y, apart.powi(-2), 0.0)
    :along => level(corner, vec3(apart, step, 1.0))
    :across => level(corner, vec3(step, apart, 1.0))
  }
}

fn measured(edit rng: random.Rng, places: [Point]) -> List<Point> {
  noise = [Point.zero(), up, east + north + up][rng.below(3)] * between(edit rng, 0.0, 0.002)
  noisy = blurred(edit rng, places, noise)
  if rng.chance(0.5) { noisy } else { turned(edit rng, noisy) }
}

// Returns where one or two bars are in a range. README.md's limits ask for panes of some width.
fn any_bars(edit rng: random.Rng, from: F64, to: F64, least_pane: F64) -> List<F64> {
  if rng.chance(0.3) {
    return [between(edit rng, from + least_pane, to - least_pane)]
  }

  first = between(edit rng, from + least_pane, to - 2.0 * least_pane)
  [first, between(edit rng, first + least_pane, to - least_pane)]
}

fn net_area(found: Segmentation) -> F64 { found.patches.map(patch => patch.net_area()).sum() }

test "a window's panes are no part of its wall, however that's measured" (
  seed: u32,
  pattern: Pattern,
) {
  var rng = random.new(seed)
  apart = 0.01 * 5.0.pow(rng.float())
  unit = max(apart, 0.02)
  (frame, width, height) = (12.0 * unit, between(edit rng, 50.0, 80.0) * unit, 36.0 * unit)
  wall = face_of(edit rng, pattern, vec3(width + 2.0 * frame, height + 2.0 * frame, 0.0), apart)
  bars = any_bars(edit rng, frame, frame + width, least_pane: 16.0 * unit)
  bar_width = apart * between(edit rng, 1.0, 3.0)
  slant = if pattern is :along or rng.chance(0.7) { 0.0 } else { between(edit rng, -0.1, 0.1) }
  places = wall.filter(place => {
    at = place.x + slant * (place.y - frame - height / 2.0)
    not (frame < place.x < frame + width and frame < place.y < frame + height)
      or bars.any(x => (at - x).abs() < bar_width / 2.0)
  })

  found = flatpatches.segment(measured(edit rng, places), options)
  expect found.patches.size == 1 and 1 <= found.patches[0].boundary.holes.size <= bars.size + 1

  // The smallest pane is a fifth of the window.
  solid = (width + 2.0 * frame) * (height + 2.0 * frame) - width * height
  expect net_area(found).is_near(solid + F64(bars.size) * bar_width * height, 0.12 * width * height)
}

// A cable may be measured more finely than the plates, and may sag in their plane.
test "two plates stay separate, with a cable or two anywhere along their gap" (
  seed: u32,
  pattern: Pattern,
) {
  var rng = random.new(seed)
  apart = 0.01 * 5.0.pow(rng.float())
  unit = max(apart, 0.02)
  (side, gap, length) = (15.0 * unit, between(edit rng, 50.0, 100.0) * unit, 30.0 * unit)
  plates = face_of(edit rng, pattern, vec3(2.0 * side + gap, length, 0.0), apart)
    .filter(place => not side < place.x < side + gap)
  (step, sag) = (apart * between(edit rng, 0.3, 1.0), between(edit rng, -apart, apart))
  cables = any_bars(edit rng, side, side + gap, least_pane: 16.0 * unit).flat_map(x => {
    even(0.0, length, step).map(place => place + east * (x + sag * (3.0 * place.y / length).sin()))
  })

  found = flatpatches.segment(measured(edit rng, plates + cables), options)
  expect found.patches.size == 2 and net_area(found) < 2.2 * side * length
  expect found.leftovers.count(index => index >= plates.size) == cables.size
}

// What's beyond the lowest cord is a floor, and not more of the wall.
test "level cords don't fill a doorway" (seed: u32) {
  var rng = random.new(seed)
  step = between(edit rng, 0.015, 0.03)
  cords = any_bars(edit rng, 0.0, 2.0, least_pane: 0.4)
  wall = even(1.6, 2.3, step).filter(place => {
    not (0.3 < place.x < 1.3 and place.y < 2.0) or cords.any(z => (place.y - z).abs() < step / 2.0)
  })

  floor = moved(even(1.6, 0.3, step), north * step)
  places = floor + wall.map(place => east * place.x + up * place.y)
  found = flatpatches.segment(measured(edit rng, places), options)
  expect found.patches.size == 2 and found.creases.size == 2
  expect found.patches[0].net_area().is_near(1.68, 0.2)
}

// The rest say what mustn't be taken for bars.

test "three lines or more are a face with the dense parts beside them" (seed: u32) {
  var rng = random.new(seed)
  step = 0.008 * 6.0.pow(rng.float())
  apart = step * between(edit rng, 7.0, 40.0)
  dense = even(50.0 * step, 20.0 * step, step)
  first = 20.0 * step + between(edit rng, 6.5 * step, apart)
  span = apart * F64(rng.between(2, 4))
  lines = moved(level(vec3(50.0 * step, span, 0.0), vec3(step, apart, 1.0)), north * first)
  (places, width) = if rng.chance(0.5) {
    (dense + lines, first + span)
  } else {
    far = first + span + apart
    (dense + lines + moved(dense, north * far), far + 20.0 * step)
  }

  expect_solid_face(measured(edit rng, places), 50.0 * step * width)
}

test "a closer look at a face of lines costs it nothing, if just two pass beside that" (seed: u32) {
  var rng = random.new(seed)
  step = 0.008 * 4.0.pow(rng.float())
  apart = step * between(edit rng, 7.0, 20.0)
  lines = level(vec3(120.0 * step, 7.0 * apart, 0.0), vec3(step, apart, 1.0))
  spot =
    moved(even(60.0 * step, 2.0 * apart, step), vec3(30.5 * step, 2.0 * apart + step / 2.0, 0.0))
  expect_solid_face(measured(edit rng, lines + spot), 120.0 * step * 7.0 * apart)
}

// That line has no line links along the spot, and only its wide links span the space.
test "nor if one fine line does, close beside it" {
  var rng = random.new(each(1..=3))
  lines = level(vec3(1.44, 0.96, 0.0), vec3(0.01, 0.12, 1.0))
  spot = moved(even(0.8, 0.4, 0.01), vec3(0.305, 0.005 + each(0.12, 0.13), 0.0))
  expect_solid_face(measured(edit rng, lines + spot), 1.44 * 0.96)
}

test "a tread of two lines is a face between risers of finer ones" (seed: u32) {
  var rng = random.new(seed)
  step = 0.008 * 4.0.pow(rng.float())
  (length, apart) = (80.0 * step, step * between(edit rng, 15.0, 20.0))
  tread = moved(level(vec3(length, apart, 0.0), vec3(step, apart, 1.0)), north * (apart / 2.0))
  riser = level(vec3(length, 48.0 * step, 0.0), vec3(step, 6.0 * step, 1.0))
    .map(place => east * place.x + up * (place.y + 3.0 * step))
  places = tread + moved(riser, north * (2.0 * apart)) + moved(riser, up * (-54.0 * step))
  found = flatpatches.segment(measured(edit rng, places), options)
  expect found.patches.size == 3 and found.creases.size == 2
}
