// Runs tripod scans of a corridor and a hall through the built package, at full size and with three
// draws of noise, and checks the creases at the foot of the wall that has the doorways.

import flatpatches { Options, Point, Segmentation }
import random
import vectors { vec3 }

data WrongAnswers { count: Int }

// A range of x.
data Range { from: F64, to: F64 }

// A box with a corner at zero, and where it's scanned from. `step` is in degrees.
data Room { size: Point, tripod: Point, step: F64 }

const corridor = Room { size: vec3(12.0, 2.4, 2.7), tripod: vec3(3.2, 1.3, 1.5), step: 0.4 }
const hall = Room { size: vec3(30.0, 11.0, 2.7), tripod: vec3(15.0, 5.5, 1.5), step: 0.3 }

const door_height = 2.05

const options = Options {
  distance_tolerance: 0.006,
  angle_tolerance_degrees: 15.0,
  min_patch_size: 100,
}

// The doorways are in the wall at y = 0, and rays through them return nothing.
fn scan(room: Room, doorways: [Range], seed: Int) -> List<Point> {
  var rng = random.new(seed), points = List<Point>()
  for row in 0..steps_in(150.0, room) {
    for column in 0..steps_in(360.0, room) {
      around = (F64(column) * room.step + 0.013).to_radians()
      above = (F64(row) * room.step - 60.0).to_radians()
      ray = vec3(above.cos() * around.cos(), above.cos() * around.sin(), above.sin())
      hit = room.tripod + ray * distance_along(ray, room)
      error = rng.normal() * 0.002
      is_in_doorway =
        hit.y < 1e-9 and hit.z < door_height and doorways.any(each => each.from < hit.x < each.to)
      if not is_in_doorway { points.push(hit + ray * error) }
    }
  }

  points
}

fn steps_in(degrees: F64, room: Room) -> Int {
  (degrees / room.step).round().to_int() else panic("the step is too small")
}

fn distance_along(ray: Point, room: Room) -> F64 {
  var distance = F64.infinity()
  for axis in 0..3 {
    (along, start) = (ray.component(axis), room.tripod.component(axis))
    if along != 0.0 {
      distance = min(distance, max(-start / along, (room.size.component(axis) - start) / along))
    }
  }

  distance
}

// Returns the creases where the floor meets the wall at y = 0, in order of x.
fn on_the_foot(found: Segmentation) -> List<Range> {
  found.creases
    .filter(crease => [crease.start, crease.end].all(end => end.y.abs() + end.z.abs() < 0.02))
    .map(crease => between(min(crease.start.x, crease.end.x), max(crease.start.x, crease.end.x)))
    .sorted_by(range => range.from)
}

fn between(from: F64, to: F64) -> Range { Range { from, to } }

// Whether the creases run from one end of `foot` to the other, and stop just for the doorways.
fn is_right(name: Str, room: Room, seed: Int, foot: Range, doorways: [Range]) -> Bool {
  creases = on_the_foot(flatpatches.segment(scan(room, doorways, seed), options))
  ends = creases.flat_map(each => [each.from, each.to])
  expected = [foot.from] + doorways.flat_map(each => [each.from, each.to]) + [foot.to]
  var is_near = ends.size == expected.size
  for i, end in ends { is_near = is_near and end.is_near(expected[i], 0.1) }

  shown = creases.map(each => "{each.from.to_fixed(2)} to {each.to.to_fixed(2)}").join(", ")
  Console.print("{name}, draw {seed}: {if is_near { "right" } else { "WRONG" }}, {shown}")
  is_near
}

fn main() {
  (corridor_foot, hall_foot) = (between(0.05, 11.24), between(7.85, 22.15))
  var answers = List<Bool>()
  for seed in 2..=4 {
    answers += [
      is_right("corridor", corridor, seed, corridor_foot, [between(3.0, 3.9)]),
      is_right("two doors", corridor, seed, corridor_foot, [between(1.5, 2.4), between(3.0, 3.9)]),
      is_right("no door", corridor, seed, corridor_foot, []),
      is_right("hall", hall, seed, hall_foot, [between(15.0, 15.9)]),
      is_right("hall with no door", hall, seed, hall_foot, []),
    ]
  }

  // In this draw, one more scan line joins the floor and touches the wall.
  answers.push(is_right("longer hall", hall, 1, between(7.85, 22.52), []))
  if answers.has(false) { fail WrongAnswers { count: answers.count(each => not each) } }
}
