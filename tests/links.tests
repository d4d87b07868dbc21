// The README's definition of a link, worked out by brute force on distinct points. A tie for the
// last place among a point's neighbors may go either way, so some pairs may be linked and needn't
// be.

import math { pi }
import vectors { vec3 }
import ../geometry/fitting { Moments }
import ../geometry/planes { Point }
import ./line_links { Neighbors, possible_line_links }
import ./scenes { east, grid, indexes, north, square, up }

// The order in which points are added up can move a fit by this much.
const rounding = 1e-6

// How far away a point's last neighbor is, and its spacing. All lengths here are squared. There's a
// tie if a point that isn't a neighbor is as near as the last one.
data Limits { nearest: F64, spacing: F64, has_tie: Bool }

pub type Links {
  points: List<Point>,
  tolerance: F64,
  limits: List<Limits>,
  pub readonly anchor_of: List<Int>,
  thinned_limits: List<Limits>,
  possible_surface_links: Set<(Int, Int)> = Set(),
  line_links: Set<(Int, Int)> = Set(),
  thinned_line_links: Set<(Int, Int)> = Set(),
}

pub fn Links.new(points: [Point], neighbor_count: Int, tolerance: F64) -> Links {
  var links = before_thinned_lines(points, neighbor_count, tolerance)
  anchors = indexes(0, points.size).filter(index => links.anchor_of[index] == index)
  thinned = if anchors.size == points.size {
    links.line_links
  } else {
    before_thinned_lines(anchors.map(index => points[index]), neighbor_count, tolerance).line_links
  }

  links.thinned_line_links = Set.of(thinned.map(((a, b)) => (anchors[a], anchors[b])))
  links
}

fn before_thinned_lines(points: [Point], neighbor_count: Int, tolerance: F64) -> Links {
  limits = points.map(point => limits_among(points, point, neighbor_count))
  all = indexes(0, points.size)
  crowded = all.filter(index => limits[index].spacing <= (3.0 * tolerance).powi(2))

  var claimed_by = List<Int?>.filled(points.size, none)
  for index in crowded.sorted_by(i => (limits[i].spacing, points[i].x, points[i].y, points[i].z)) {
    if claimed_by[index] is not none { continue }
    for other, point in points {
      is_near = (point - points[index]).length_squared() <= (1.5 * tolerance).powi(2)
      if is_near and claimed_by[other] is none { claimed_by[other] = index }
    }
  }

  anchor_of = all.map(index => claimed_by[index] else index)
  thinned = all.filter(index => anchor_of[index] == index).map(index => points[index])
  thinned_limits = points.map(point => limits_among(thinned, point, neighbor_count))
  var links = Links { points, tolerance, limits, anchor_of, thinned_limits }
  for a in all {
    for b in links.possibly_on_surface_of(a) { links.possible_surface_links.add((a, b)) }
  }

  neighbors = all.map(a => links.close_neighbors(a, neighbor_count))
  links.line_links = possible_line_links(points, neighbors, tolerance)
  links
}

fn limits_among(points: [Point], point: Point, neighbor_count: Int) -> Limits {
  // The first in order is the point's distance from itself.
  ranked = points.map(other => (other - point).length_squared()).sorted_by(length => length)
  count = min(neighbor_count, points.size - 1)
  Limits {
    nearest: ranked[count],
    spacing: ranked[min(max(4, neighbor_count.ceil_div(4)), count)],
    has_tie: ranked.get(count + 1) == ranked[count],
  }
}

fn Links.length(self, a: Int, b: Int) -> F64 { (@points[a] - @points[b]).length_squared() }

// Whether b is one of a's neighbors, and within three of a's spacings.
fn Links.reaches(self, a: Int, b: Int) -> Bool {
  a != b and @length(a, b) <= min(@limits[a].nearest, 3.0 * (3.0 * @limits[a].spacing))
}

pub fn Links.is_close(self, a: Int, b: Int) -> Bool {
  (@reaches(a, b) or @reaches(b, a))
    and @length(a, b) <= 3.0 * (3.0 * min(@limits[a].spacing, @limits[b].spacing))
}

// Whether two points have a close link, however the ties go.
pub fn Links.is_surely_close(self, a: Int, b: Int) -> Bool {
  @is_close(a, b) and (@is_surely_neighbor(a, b) or @is_surely_neighbor(b, a))
}

fn Links.is_surely_neighbor(self, a: Int, b: Int) -> Bool {
  limits = @limits[a]
  @length(a, b) < limits.nearest or (@length(a, b) == limits.nearest and not limits.has_tie)
}

// Whether a has a surface link to b, if there are no ties.
pub fn Links.is_on_surface(self, a: Int, b: Int) -> Bool {
  @reaches(a, b) and @is_in_plane(a, @close_to(a), b, @tolerance)
}

// Whether a and its close links are enough to make a plane, and they and b are near it.
fn Links.is_in_plane(self, a: Int, close: [Int], b: Int, tolerance: F64) -> Bool {
  if close.size < 6 { return false }
  fit = Moments.of(close + [a], index => @points[index]).fit() else return false
  fit.thickness <= tolerance and fit.plane.distance_to(@points[b]) <= tolerance
}

// Returns the points that a could have a surface link to, and no close one. A tie changes a's close
// links and so its plane, so every choice among the tied ones is tried.
fn Links.possibly_on_surface_of(self, a: Int) -> List<Int> {
  far = indexes(0, @points.size).filter(b => @reaches(a, b) and not @is_close(a, b))
  if far.is_empty() { return [] }

  close = @close_to(a)
  var choices: List<List<Int>> = [close.filter(b => @is_surely_close(a, b))]
  for tied in close.filter(b => not @is_surely_close(a, b)) {
    choices += choices.map(chosen => chosen + [tied])
  }

  far.filter(b => choices.any(chosen => @is_in_plane(a, chosen, b, @tolerance + rounding)))
}

fn Links.close_to(self, a: Int) -> List<Int> {
  indexes(0, @points.size).filter(b => @is_close(a, b))
}

fn Links.close_neighbors(self, a: Int, most: Int) -> Neighbors {
  possible = @close_to(a).filter(b => @reaches(a, b)).sorted_by(b => @length(a, b))
  Neighbors {
    possible,
    sure: possible.count(b => @is_surely_neighbor(a, b)),
    most,
    spacing: @limits[a].spacing.sqrt(),
  }
}

// Whether two points have a line link, if the ties go their way.
pub fn Links.is_across_lines(self, a: Int, b: Int) -> Bool {
  @line_links.has((a, b)) or @line_links.has((b, a))
}

pub fn Links.has_linked_flank(self, a: Int) -> Bool { @line_links.any(link => link.0 == a) }

// Whether a's anchor has a line link to b in the thinned cloud.
pub fn Links.is_across_thinned_lines(self, a: Int, b: Int) -> Bool {
  anchor = @anchor_of[a]
  @limits[anchor].spacing <= (3.0 * @tolerance).powi(2) and @thinned_line_links.has((anchor, b))
}

// Whether a has a wide link to b.
pub fn Links.is_wide(self, a: Int, b: Int) -> Bool {
  anchor = @anchor_of[a]
  a != b
    and @anchor_of[b] == b
    and @limits[anchor].spacing <= (3.0 * @tolerance).powi(2)
    and @length(anchor, b) <= @thinned_limits[anchor].nearest
    and @length(anchor, b) <= 3.0 * (3.0 * @thinned_limits[b].spacing)
}

// Whether two points are the same, or have any kind of link if the ties go their way.
pub fn Links.may_join(self, a: Int, b: Int) -> Bool {
  a == b
    or @is_close(a, b)
    or @is_across_lines(a, b)
    or @is_across_thinned_lines(a, b)
    or @is_across_thinned_lines(b, a)
    or @is_wide(a, b)
    or @is_wide(b, a)
    or @possible_surface_links.has((a, b))
    or @possible_surface_links.has((b, a))
}

// Returns the members that a chain of other members may link to one of the first few.
pub fn Links.reached_from(self, first: [Int], members: [Int]) -> List<Int> {
  var reached = members.filter(member => first.has(member)), at = 0
  var rest = members.filter(member => not first.has(member))
  while reached.get(at) is some(found) {
    member = copy found
    reached += rest.filter(other => @may_join(member, other))
    rest.retain(other => not @may_join(member, other))
    at += 1
  }

  reached
}

test "a surface link needs both a thin neighborhood and a far end that's in its plane" {
  (roughness, height, is_linked) =
    each((0.0, 0.0005, true), (0.0, 0.003, false), (0.003, 0.0, false))
  face = square(Point.zero(), 5)
    .map(point => { point + up * (roughness * ((point.x + point.y) * pi).cos()) })

  spot = grid(vec3(2.9, 2.9, height), east * 0.01, 3, north * 0.01, 2)

  // The tolerance is too fine for the spot to have wide links.
  links = Links(face + spot, 16, 0.001)
  expect links.reaches(12, 25) and links.close_to(12).size >= 6
  expect links.may_join(12, 25) == is_linked
}
