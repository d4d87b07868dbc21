// Runs scans that are merged, repeated or very fine through the built package, at full size and
// with three draws of noise. More measuring mustn't give a worse answer.

import flatpatches { Options, Point, Segmentation }
import random
import vectors { vec3 }
import ./rooms { Fan, Room, distance_along, rays }

data WrongAnswers { count: Int }

const options = Options {
  distance_tolerance: 0.01,
  angle_tolerance_degrees: 15.0,
  min_patch_size: 100,
}

const room_size: Point = vec3(6.0, 4.0, 2.7)

// `noise` is the standard deviation of each range.
fn scan(edit rng: random.Rng, room: Room, fan: Fan, noise: F64) -> List<Point> {
  rays(room, fan).map(ray => room.tripod + ray * (distance_along(ray, room) + rng.normal() * noise))
}

fn net_area(found: Segmentation) -> F64 { found.patches.map(patch => patch.net_area()).sum() }

// Whether it's a closed box, whose floor and ceiling each have some holes.
fn is_a_room(found: Segmentation, area: F64, holes: Int) -> Bool {
  (found.patches.size, found.creases.size, found.corners.size) == (6, 12, 8)
    and net_area(found).is_near(area, 0.02 * area)
    and found.patches.all(patch => {
      patch.boundary.holes.size == if patch.plane.normal.z > 0.9 { holes } else { 0 }
    })
}

fn two_stations(edit rng: random.Rng) -> Bool {
  var points = List<Point>()
  for tripod in [vec3(2.2, 1.7, 1.4), vec3(4.0, 2.3, 1.4)] {
    room = Room { size: room_size, tripod, step: 2.0 }
    points += scan(edit rng, room, Fan { lowest: -60.0, highest: 90.0, step: 0.2 }, 0.002)
  }

  points.size == 270_360 and is_a_room(flatpatches.segment(points, options), 102.0, holes: 0)
}

// Returns a floor of 2 by 2, with a point at each step.
fn floor(x_step: F64, y_step: F64) -> List<Point> {
  [columns, rows] = [x_step, y_step].map(step => (2.0 / step + 1.5).to_int() else panic("no step"))
    else panic("there are two")
  List.filled_by(
    columns * rows,
    i => vec3(F64(i % columns) * x_step, F64(i / columns) * y_step, 0.0),
  )
}

// Takes out the points that are strictly inside a square of 0.6.
fn pierced(points: [Point]) -> List<Point> {
  points.filter(point => max((point.x - 1.0).abs(), (point.y - 1.0).abs()) > 0.2999)
}

fn is_one_face(points: [Point], holes: Int, area: F64) -> Bool {
  found = flatpatches.segment(points, options)
  [patch] = found.patches else return false
  found.leftovers.is_empty()
    and patch.boundary.holes.size == holes
    and patch.net_area().is_near(area, 0.02 * area)
}

fn fine_lines() -> Bool {
  is_one_face(floor(0.001, 0.05), holes: 0, area: 4.0)
    and is_one_face(floor(0.001, 0.08), holes: 0, area: 4.0)
    and is_one_face(pierced(floor(0.001, 0.05)), holes: 1, area: 3.64)
}

fn still_scanner(edit rng: random.Rng) -> Bool {
  room = Room { size: room_size, tripod: vec3(2.2, 1.7, 1.2), step: 0.4 }
  var points = List<Point>()
  for _ in 0..10 {
    points += scan(edit rng, room, Fan { lowest: -44.0, highest: 44.0, step: 2.0 }, 0.003)
  }

  points.size == 405_000 and is_a_room(flatpatches.segment(points, options), 90.3, holes: 1)
}

fn grid_read_again(edit rng: random.Rng) -> Bool {
  grid = floor(0.02, 0.02)
  layers =
    List.filled_by(5, k => grid.map(point => point + vec3(0.0, 0.0, 0.0002 * F64(k)))).flatten()
  noisy =
    grid.repeat(20).map(point => point + vec3(rng.normal(), rng.normal(), rng.normal()) * 0.001)
  [layers[..], noisy[..], noisy[..5 * grid.size]].all(
    points => is_one_face(points, holes: 0, area: 4.0)
  ) and is_one_face(pierced(layers), holes: 1, area: 3.64)
}

// The column's shadow cuts one scan line off from the rest of the wall at x = 8.
fn shadow(edit rng: random.Rng) -> Bool {
  room = Room { size: vec3(8.0, 5.0, 2.7), tripod: vec3(3.5, 2.2, 1.5), step: 0.3 }
  points = rays(room, Fan { lowest: -60.0, highest: 89.7, step: 0.3 }).map(ray => {
    (low, high) =
      ((vec3(6.0, 1.0, 0.0) - room.tripod) / ray, (vec3(6.4, 1.4, 0.0) - room.tripod) / ray)
    (near, far) = (low.min(high), low.max(high))
    entry = max(near.x, near.y)
    column = if 0.0 < entry < min(far.x, far.y) { entry } else { F64.infinity() }
    room.tripod + ray * (min(column, distance_along(ray, room)) + rng.normal() * 0.005)
  })

  found = flatpatches.segment(points, Options { ..options, distance_tolerance: 0.015 })
  points.size == 600_000
    and found.patches.size == 8
    and found.patches.all(patch => patch.plane.normal.max_abs_component() >= 1.0.to_radians().cos())
    and found.corners.all(corner => {
      (corner.position - corner.position.max(Point.zero()).min(room.size)).length() <= 0.015
    })
}

type Case = two_stations | fine_lines | still_scanner | grid_read_again | shadow

fn is_right(case: Case, seed: Int) -> Bool {
  var rng = random.new(seed)
  match case {
    :two_stations => two_stations(edit rng)
    :fine_lines => fine_lines()
    :still_scanner => still_scanner(edit rng)
    :grid_read_again => grid_read_again(edit rng)
    :shadow => shadow(edit rng)
  }
}

fn main() {
  var wrong = 0
  for case in Case.all {
    for seed in 1..=3 {
      verdict = is_right(case, seed)
      Console.print("{case.name}, draw {seed}: {if verdict { "right" } else { "WRONG" }}")
      wrong += Int(not verdict)
    }
  }

  if wrong > 0 { fail WrongAnswers { count: wrong } }
}
