// Fits planes to points by least squares.

import vectors { vec3 }
import ./planes { Plane, Point }

// Points whose variance across a line is under this share of their variance along it are taken to
// be on the line, since rounding would decide which way their plane faced.
const least_variance_ratio = 1e-12

// Below this, products of offsets underflow, and the points can't be told from a line either.
const least_variance = 1e-290

// If the two greatest variances were nearer than this, chance would decide their directions.
const least_long_ratio = 1.3

// Jacobi's method converges quadratically, and a 3 by 3 matrix needs about five sweeps.
const max_sweeps = 20

// All that a fit needs to know about some points. The sums are of offsets from the mean, so they
// lose nothing when the points are far from (0, 0, 0).
pub type Moments {
  pub readonly count: F64,
  pub readonly mean: Point,
  squares: Point,   // The sums of xx, yy and zz.
  products: Point,  // The sums of yz, zx and xy.
}

// The three sizes are standard deviations: along the normal, and in the directions of the plane in
// which the points spread least and most.
pub data Fit { plane: Plane, thickness: F64, width: F64, length: F64 }

// Whether the points are clearly a sheet. Any plane along a cable fits it about as well as another.
pub fn Fit.is_flat(self) -> Bool { @width > 3.0 * @thickness }

pub fn Moments.of<T: Any>(items: [T], position: fn(T) -> Point) -> Moments {
  var offsets = Point.zero(), squares = Point.zero(), products = Point.zero()
  if items.is_empty() {
    return Moments { count: 0.0, mean: Point.zero(), squares, products }
  }

  first = position(items[0])
  for item in items { offsets += position(item) - first }
  count = F64(items.size)
  mean_offset = offsets / count

  // The mean itself is rounded, and measuring from there would give a line some width.
  for item in items {
    offset = position(item) - first - mean_offset
    squares += offset * offset
    products += mixed_products(offset)
  }

  Moments { count, mean: first + mean_offset, squares, products }
}

// Returns the moments of both sets of points together.
pub fn Moments.joined(self, other: Moments) -> Moments {
  if @count == 0.0 { return other }

  count = @count + other.count
  shift = other.mean - @mean
  weight = @count * other.count / count
  Moments {
    count,
    mean: @mean + shift * (other.count / count),
    squares: @squares + other.squares + shift * shift * weight,
    products: @products + other.products + mixed_products(shift) * weight,
  }
}

// Returns the mean of the points' squared distances from any plane.
pub fn Moments.mean_square_from(self, plane: Plane) -> F64 {
  normal = plane.normal
  scatter = @squares.dot(normal * normal) + 2.0 * @products.dot(mixed_products(normal))
  scatter / @count + plane.height_of(@mean).powi(2)
}

fn mixed_products(v: Point) -> Point { vec3(v.y * v.z, v.z * v.x, v.x * v.y) }

// Returns the plane with the least sum of squared distances to the points, or none if they're all
// on one line. Points don't say which side is outside, so the normal's largest component is
// positive.
pub fn Moments.fit(self) -> Fit? {
  claim if result is some(fit) { planes.is_unit(fit.plane.normal) }

  if @count < 3.0 { return none }

  [least, middle, most] = principal_axes(@squares / @count, @products / @count)
  if middle.variance <= max(most.variance * least_variance_ratio, least_variance) { return none }

  direction = least.direction
  normal = direction * direction.component(direction.dominant_axis()).sign()
  if not planes.is_unit(normal) { panic("turning the axes keeps their length") }

  // Rounding can make a variance of 0 slightly negative.
  thickness = max(least.variance, 0.0).sqrt()
  plane = Plane { origin: @mean, normal }
  Fit { plane, thickness, width: middle.variance.sqrt(), length: most.variance.sqrt() }
}

// `length` is the points' standard deviation along the line, and `offset` is their root mean square
// distance from it.
pub data LineFit { direction: Point, length: F64, offset: F64 }

// Returns the points' least-squares line, if their offset from it is at most a third of their
// length.
pub fn Moments.line_fit(self) -> LineFit? {
  total = @squares.x + @squares.y + @squares.z
  if @count < 2.0 or total / @count <= least_variance { return none }

  // The squares of the axes' shares of the variance add up to this, and a line's own axis has nine
  // tenths. That rules out nearly any other points, without the cost of finding their axes.
  shares = (@squares / total).length_squared() + 2.0 * (@products / total).length_squared()
  if shares < 0.8 { return none }

  [least, middle, most] = principal_axes(@squares / @count, @products / @count)
  (length, offset) = (most.variance.sqrt(), max(least.variance + middle.variance, 0.0).sqrt())
  if 3.0 * offset <= length { LineFit { direction: most.direction, length, offset } } else { none }
}

// Returns the directions in which the points spread most and next most, if the first is plain.
pub fn Moments.long_axes(self) -> (Point, Point)? {
  [_, middle, most] = principal_axes(@squares / @count, @products / @count)
  if most.variance <= least_long_ratio * middle.variance { return none }
  (most.direction, middle.direction)
}

data Axis { variance: F64, direction: Point }

// Returns the eigenvectors of a covariance matrix by Jacobi's method, with the least variance
// first.
fn principal_axes(diagonal: Point, off_diagonal: Point) -> [Axis; 3] {
  var x = Axis { variance: diagonal.x, direction: vec3(1.0, 0.0, 0.0) }
  var y = Axis { variance: diagonal.y, direction: vec3(0.0, 1.0, 0.0) }
  var z = Axis { variance: diagonal.z, direction: vec3(0.0, 0.0, 1.0) }
  var yz = off_diagonal.x, zx = off_diagonal.y, xy = off_diagonal.z
  negligible = (diagonal.x + diagonal.y + diagonal.z) * 1e-18
  for _ in 0..max_sweeps {
    if yz.abs() <= negligible and zx.abs() <= negligible and xy.abs() <= negligible { break }
    if xy.abs() > negligible { rotate(edit x, edit y, edit xy, edit zx, edit yz) }
    if yz.abs() > negligible { rotate(edit y, edit z, edit yz, edit xy, edit zx) }
    if zx.abs() > negligible { rotate(edit z, edit x, edit zx, edit yz, edit xy) }
  }

  if y.variance < x.variance { swap(edit x, edit y) }
  if z.variance < y.variance { swap(edit y, edit z) }
  if y.variance < x.variance { swap(edit x, edit y) }
  [x, y, z]
}

// Turns axes a and b about the third axis, c, so that their covariance, ab, becomes 0.
inline fn rotate(edit a: Axis, edit b: Axis, edit ab: F64, edit ac: F64, edit bc: F64) {
  ratio = (b.variance - a.variance) / (2.0 * ab)
  tan = 1.0 / (ratio + (ratio * ratio + 1.0).sqrt().copysign(ratio))
  cos = 1.0 / (tan * tan + 1.0).sqrt()
  sin = tan * cos

  a.variance -= tan * ab
  b.variance += tan * ab
  ab = 0.0
  (ac, bc) = (ac * cos - bc * sin, ac * sin + bc * cos)
  (a.direction, b.direction) =
    (a.direction * cos - b.direction * sin, a.direction * sin + b.direction * cos)
}
