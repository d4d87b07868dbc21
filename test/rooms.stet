// Makes up the tripod scans that the scripts share.

import flatpatches { Options, Point }
import random
import vectors { vec3 }

// A range of x.
pub data Range { from: F64, to: F64 }

// A box with a corner at zero, and where it's scanned from. `step` is in degrees.
pub data Room { size: Point, tripod: Point, step: F64 }

pub const corridor = Room { size: vec3(12.0, 2.4, 2.7), tripod: vec3(3.2, 1.3, 1.5), step: 0.4 }
pub const hall = Room { size: vec3(30.0, 11.0, 2.7), tripod: vec3(15.0, 5.5, 1.5), step: 0.3 }

const door_height = 2.05

pub const options = Options {
  distance_tolerance: 0.006,
  angle_tolerance_degrees: 15.0,
  min_patch_size: 100,
}

// The doorways are in the wall at y = 0, and rays through them return nothing.
pub fn scan(room: Room, doorways: [Range], seed: Int) -> List<Point> {
  var rng = random.new(seed), points = List<Point>()
  for row in 0..steps_in(150.0, room) {
    for column in 0..steps_in(360.0, room) {
      around = (F64(column) * room.step + 0.013).to_radians()
      above = (F64(row) * room.step - 60.0).to_radians()
      ray = ray_at(around, above)
      hit = room.tripod + ray * distance_along(ray, room)
      error = rng.normal() * 0.002
      is_in_doorway =
        hit.y < 1e-9 and hit.z < door_height and doorways.any(each => each.from < hit.x < each.to)
      if not is_in_doorway { points.push(hit + ray * error) }
    }
  }

  points
}

// The elevations that a scanner measures at each of its bearings, in degrees.
pub data Fan { lowest: F64, highest: F64, step: F64 }

// Returns the directions of a scanner that turns by the room's step.
pub fn rays(room: Room, fan: Fan) -> List<Point> {
  columns = steps_in(360.0, room)
  rows = steps_in(fan.highest - fan.lowest, Room { ..room, step: fan.step }) + 1
  List.filled_by(rows * columns, i => {
    around = F64(i % columns) * room.step + 0.013
    ray_at(around.to_radians(), (fan.lowest + F64(i / columns) * fan.step).to_radians())
  })
}

fn ray_at(around: F64, above: F64) -> Point {
  vec3(above.cos() * around.cos(), above.cos() * around.sin(), above.sin())
}

fn steps_in(degrees: F64, room: Room) -> Int {
  (degrees / room.step).round().to_int() else panic("the step is too small")
}

pub fn distance_along(ray: Point, room: Room) -> F64 {
  var distance = F64.infinity()
  for axis in 0..3 {
    (along, start) = (ray.component(axis), room.tripod.component(axis))
    if along != 0.0 {
      distance = min(distance, max(-start / along, (room.size.component(axis) - start) / along))
    }
  }

  distance
}
