// Makes up a scan of a room that's 5 m by 4 m by 2.5 m, with two tables of the same height.

import flatpatches { Point }
import random
import vectors { vec3 }

// `density` is in points per square meter, and `noise` is a standard deviation in meters. One more
// point for every fifty is dust in the air.
pub fn scan(seed: Int, density: Size, noise: F64) -> List<Point> {
  (length, width, height) = (vec3(5.0, 0.0, 0.0), vec3(0.0, 4.0, 0.0), vec3(0.0, 0.0, 2.5))
  rectangles = [
    (Point.zero(), length, width),
    (height, length, width),
    (Point.zero(), length, height),
    (width, length, height),
    (Point.zero(), width, height),
    (length, width, height),
    (vec3(0.8, 1.0, 0.75), vec3(1.0, 0.0, 0.0), vec3(0.0, 2.0, 0.0)),
    (vec3(3.2, 1.5, 0.75), vec3(1.0, 0.0, 0.0), vec3(0.0, 1.0, 0.0)),
  ]

  var rng = random.new(seed), points = List<Point>()
  for (corner, u, v) in rectangles {
    count = (u.cross(v).length() * F64(density)).to_int() else panic("the density is too high")
    for _ in 0..count {
      error = vec3(rng.normal(), rng.normal(), rng.normal()) * noise
      points.push(corner + u * rng.float() + v * rng.float() + error)
    }
  }

  for _ in 0..points.size / 50 {
    points.push(length * rng.float() + width * rng.float() + height * rng.float())
  }

  points
}
