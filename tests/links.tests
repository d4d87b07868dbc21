// The README's definition of a link, worked out by brute force on distinct points. A tie for the
// last place among a point's neighbors may go either way, so both count here.

import ../geometry/fitting { Moments }
import ../geometry/planes { Point }

// How far away a point's last neighbor is, and its spacing. All lengths here are squared.
data Limits { nearest: F64, spacing: F64 }

pub type Links {
  points: List<Point>,
  tolerance: F64,
  limits: List<Limits>,
  pub readonly anchor_of: List<Int>,
  thinned_limits: List<Limits>,
}

pub fn Links.new(points: [Point], neighbor_count: Int, tolerance: F64) -> Links {
  limits = points.map(point => limits_among(points, point, neighbor_count))
  all = List.filled_by(points.size, index => index)
  crowded = all.filter(index => limits[index].spacing <= (3.0 * tolerance).powi(2))

  var claimed_by = List<Int?>.filled(points.size, none)
  for index in crowded.sorted_by(i => (limits[i].spacing, points[i].x, points[i].y, points[i].z)) {
    if claimed_by[index] is not none { continue }
    for other, point in points {
      is_near = (point - points[index]).length_squared() <= (1.5 * tolerance).powi(2)
      if is_near and claimed_by[other] is none { claimed_by[other] = index }
    }
  }

  anchor_of = all.map(index => claimed_by[index] else index)
  thinned = all.filter(index => anchor_of[index] == index).map(index => points[index])
  thinned_limits = points.map(point => limits_among(thinned, point, neighbor_count))
  Links { points, tolerance, limits, anchor_of, thinned_limits }
}

fn limits_among(points: [Point], point: Point, neighbor_count: Int) -> Limits {
  // The first in order is the point's distance from itself.
  ranked = points.map(other => (other - point).length_squared()).sorted_by(length => length)
  count = min(neighbor_count, points.size - 1)
  Limits { nearest: ranked[count], spacing: ranked[min(max(4, neighbor_count.ceil_div(4)), count)] }
}

fn Links.length(self, a: Int, b: Int) -> F64 { (@points[a] - @points[b]).length_squared() }

// Whether b is one of a's neighbors, and within three of a's spacings.
fn Links.reaches(self, a: Int, b: Int) -> Bool {
  a != b and @length(a, b) <= min(@limits[a].nearest, 3.0 * (3.0 * @limits[a].spacing))
}

pub fn Links.is_close(self, a: Int, b: Int) -> Bool {
  (@reaches(a, b) or @reaches(b, a))
    and @length(a, b) <= 3.0 * (3.0 * min(@limits[a].spacing, @limits[b].spacing))
}

// Whether a has a surface link to b.
pub fn Links.is_on_surface(self, a: Int, b: Int) -> Bool {
  if not @could_be_on_surface(a, b) { return false }
  fit = Moments.of(@close_to(a) + [a], index => @points[index]).fit() else return false
  fit.thickness <= @tolerance and fit.plane.distance_to(@points[b]) <= @tolerance
}

// The part of that which no tie can change, since a tie changes the plane.
fn Links.could_be_on_surface(self, a: Int, b: Int) -> Bool {
  @reaches(a, b) and @close_to(a).size >= 6
}

fn Links.close_to(self, a: Int) -> List<Int> {
  List.filled_by(@points.size, index => index).filter(b => @is_close(a, b))
}

// Whether a has a wide link to b.
pub fn Links.is_wide(self, a: Int, b: Int) -> Bool {
  anchor = @anchor_of[a]
  a != b
    and @anchor_of[b] == b
    and @limits[anchor].spacing <= (3.0 * @tolerance).powi(2)
    and @length(anchor, b) <= @thinned_limits[anchor].nearest
    and @length(anchor, b) <= 3.0 * (3.0 * @thinned_limits[b].spacing)
}

// Whether two points are the same, or could have any kind of link, however the ties go.
pub fn Links.may_join(self, a: Int, b: Int) -> Bool {
  a == b
    or @is_close(a, b)
    or @is_wide(a, b)
    or @is_wide(b, a)
    or @could_be_on_surface(a, b)
    or @could_be_on_surface(b, a)
}
