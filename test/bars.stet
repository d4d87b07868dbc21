// Runs windows and a doorway that have bars in them through the built package, at full size and
// with five draws of noise. The empty panes are no part of the net area.

import flatpatches { Options, Patch, Point }
import random
import vectors { vec3 }
import ./rooms { Fan, Room, distance_along, rays }

data WrongAnswers { count: Int }

const options = Options {
  distance_tolerance: 0.01,
  angle_tolerance_degrees: 15.0,
  min_patch_size: 100,
}

// A window in a wall at y = 0, from x = 1 to `end` and z = 1 to 2. Its bars are upright.
data Window { end: F64, bars: List<F64>, bar_width: F64 = 0.0 }

fn Window.lets_through(self, point: Point) -> Bool {
  point.y < 1e-9
    and 1.0 + 1e-9 < point.x < @end - 1e-9
    and 1.0 + 1e-9 < point.z < 2.0 - 1e-9
    and @bars.all(x => (point.x - x).abs() > @bar_width / 2.0 + 1e-9)
}

fn Window.is_open_in(self, wall: Patch, area: F64) -> Bool {
  1 <= wall.boundary.holes.size <= @bars.size + 1 and wall.net_area().is_near(area, 0.02 * area)
}

fn even_wall(columns: Size, rows: Size, step: F64) -> List<Point> {
  List.filled_by(columns * rows, i => vec3(F64(i % columns), 0.0, F64(i / columns)) * step)
}

// `noise` has a standard deviation for each axis.
fn blurred(edit rng: random.Rng, points: [Point], noise: Point) -> List<Point> {
  points.map(point => point + vec3(rng.normal(), rng.normal(), rng.normal()) * noise)
}

fn in_a_wall(edit rng: random.Rng, wall: [Point], window: Window, noise: Point, area: F64) -> Bool {
  points = blurred(edit rng, wall.filter(point => not window.lets_through(point)), noise)
  [patch] = flatpatches.segment(points, options).patches else return false
  window.is_open_in(patch, area)
}

fn one_bar(edit rng: random.Rng) -> Bool {
  (wall, noise) = (even_wall(401, 301, 0.01), vec3(0.001, 0.001, 0.001))
  in_a_wall(edit rng, wall, Window { end: 3.0, bars: [2.0] }, noise, 10.0)
    and in_a_wall(edit rng, wall, Window { end: 3.0, bars: [2.005], bar_width: 0.01 }, noise, 10.0)
}

fn exact_bar(edit rng: random.Rng) -> Bool {
  in_a_wall(
    edit rng,
    even_wall(321, 241, 0.0125),
    Window { end: 2.0, bars: [1.5] },
    Point.zero(),
    11.0,
  )
}

fn at_random(edit rng: random.Rng) -> Bool {
  wall = List.filled_by(30_000, _ => vec3(4.0 * rng.float(), 0.0, 3.0 * rng.float()))
  window = Window { end: 3.0, bars: [2.0], bar_width: 0.04 }
  in_a_wall(edit rng, wall, window, vec3(0.0, 0.002, 0.0), 10.0)
}

fn in_a_room(edit rng: random.Rng, step: F64, window: Window, area: F64) -> Bool {
  room = Room { size: vec3(6.0, 4.0, 2.7), tripod: vec3(2.2, 2.2, 1.4), step }
  points = rays(room, Fan { lowest: -60.0, highest: 90.0 - step, step })
    .filter(ray => not window.lets_through(room.tripod + ray * distance_along(ray, room)))
    .map(ray => room.tripod + ray * (distance_along(ray, room) + rng.normal() * 0.002))

  found = flatpatches.segment(points, options)
  wall = found.patches.first_where(patch => patch.plane.origin.y.abs() < 0.01) else return false
  (found.patches.size, found.creases.size) == (6, 12) and window.is_open_in(wall, area)
}

fn cord_in_a_doorway(edit rng: random.Rng) -> Bool {
  wall = even_wall(301, 251, 0.01).filter(point => {
    not (1.001 < point.x < 1.999 and point.z < 1.999) or point.x.is_near(1.5, 0.001)
  })

  floor = even_wall(301, 100, 0.01).map(point => vec3(point.x, point.z + 0.01, 0.0))
  found = flatpatches.segment(blurred(edit rng, wall + floor, vec3(0.002, 0.002, 0.002)), options)
  sides = found.creases.map(crease => [crease.start.x, crease.end.x]).sorted_by(ends => ends[0])
  [left, right] = sides else return false
  found.patches.size == 2
    and left.all(x => x < 1.1)
    and right.all(x => x > 1.9)
    and 5.4 <= found.patches[0].net_area() <= 5.7
}

type Case = one_bar | exact_bar | scanned_bar | two_scanned_bars | at_random | cord_in_a_doorway

fn is_right(case: Case, seed: Int) -> Bool {
  var rng = random.new(seed)
  match case {
    :one_bar => one_bar(edit rng)
    :exact_bar => exact_bar(edit rng)
    :scanned_bar =>
      in_a_room(edit rng, 0.3, Window { end: 2.0, bars: [1.5], bar_width: 0.025 }, 15.2)
    :two_scanned_bars =>
      in_a_room(edit rng, 0.5, Window { end: 3.0, bars: [1.66, 2.33], bar_width: 0.06 }, 14.3)
    :at_random => at_random(edit rng)
    :cord_in_a_doorway => cord_in_a_doorway(edit rng)
  }
}

fn main() {
  var wrong = 0
  for case in Case.all {
    for seed in 1..=5 {
      verdict = is_right(case, seed)
      Console.print("{case.name}, draw {seed}: {if verdict { "right" } else { "WRONG" }}")
      wrong += Int(not verdict)
    }
  }

  if wrong > 0 { fail WrongAnswers { count: wrong } }
}
