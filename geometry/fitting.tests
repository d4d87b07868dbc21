import random

fn fit_of(points: [Point]) -> Fit? { Moments.of(points, point => point).fit() }

fn random_point(edit rng: random.Rng) -> Point { vec3(rng.normal(), rng.normal(), rng.normal()) }

test "level points get an exactly level plane through their middle" {
  points = [vec3(0.0, 0.0, 0.1), vec3(4.0, 0.0, 0.1), vec3(0.0, 2.0, 0.1), vec3(4.0, 2.0, 0.1)]
  plane = Plane { origin: vec3(2.0, 1.0, 0.1), normal: vec3(0.0, 0.0, 1.0) }
  expect fit_of(points) == Fit { plane, thickness: 0.0, width: 1.0, length: 2.0 }
  expect plane.distance_to(vec3(9.0, 9.0, -0.9)) == 1.0
  expect plane.project(vec3(9.0, 8.0, 0.2)) == vec3(9.0, 8.0, 0.1)
}

test "points on one line have no plane" (count: u8) {
  expect fit_of(List.filled_by(count, i => vec3(0.1, 0.7, -0.3) * F64(i) + 5.0)) is none
  expect fit_of(List.filled(count, vec3(0.1, 0.2, 0.3))) is none
}

test "points that are too close for their products to be floats have no plane" {
  points = [vec3(1.0, 0.0, 0.0), vec3(0.0, 1.0, 0.0), vec3(0.0, 0.0, 1.0)]
  expect fit_of(points.map(point => point * 1e-140)) is not none
  expect fit_of(points.map(point => point * 1e-161)) is none
}

test "a line has no plane even where its mean rounds to a point that's off it" {
  points = [0.0, 1.0, 3.0].map(step => vec3(4e15 + step, 4e15 + 2.0 * step, step))
  expect fit_of(points) is none
}

test "a tilted plane is recovered, however far it is from zero" (seed: u32) {
  var rng = random.new(seed)
  normal = random_point(edit rng).normalize_or_zero()
  truth = Plane { origin: random_point(edit rng) * each(0.0, 1e6), normal }
  points = List.filled_by(20, _ => truth.project(truth.origin + random_point(edit rng)))

  fit = fit_of(points) else panic("no plane")
  expect fit.plane.normal.cross(normal).length() < 1e-8
  expect fit.plane.normal.length().is_near(1.0, 1e-14)
  expect fit.plane.normal.component(fit.plane.normal.dominant_axis()) > 0.0
  expect points.all(point => fit.plane.distance_to(point) < 1e-8)
}

test "no other plane is closer to the points" (seed: u32) {
  var rng = random.new(seed)
  points = List.filled_by(12, _ => random_point(edit rng))
  fit = fit_of(points) else panic("no plane")
  least = points.sum(point => fit.plane.distance_to(point).powi(2))
  expect (least / 12.0).sqrt().is_near(fit.thickness, 1e-12)

  nudge = each(1e-3, 1.0)
  other = Plane {
    origin: fit.plane.origin + random_point(edit rng) * nudge,
    normal: (fit.plane.normal + random_point(edit rng) * nudge).normalize_or_zero(),
  }

  total = points.sum(point => other.distance_to(point).powi(2))
  expect total >= least
  expect Moments.of(points, point => point).mean_square_from(other).is_near(total / 12.0, 1e-12)
}

test "joining moments is the same as measuring all the points" (seed: u32) {
  var rng = random.new(seed)
  points = List.filled_by(9, _ => random_point(edit rng))
  at = each(0, 1, 4, 9)
  joined = Moments.of(points[..at], point => point).joined(Moments.of(points[at..], point => point))
  whole = Moments.of(points, point => point)
  expect joined.count == 9.0 and (joined.mean - whole.mean).length() < 1e-12
  expect (joined.squares - whole.squares).length() < 1e-12
  expect (joined.products - whole.products).length() < 1e-12
}

test "a normal has a length of 1, whatever the points' size and shape" (seed: u32, extra: u8) {
  var rng = random.new(seed)
  size = 10.0.powi(rng.between(-165, 99))
  stretch = vec3(1.0, 0.1.powi(rng.below(8)), 0.1.powi(rng.below(200))) * size
  skew = random_point(edit rng) * each(0.0, 1.0)
  points = List.filled_by(3 + Int(extra), _ => random_point(edit rng) * stretch)
  fit = fit_of(points.map(point => point + point.cross(skew))) else return
  expect fit.plane.normal.length().is_near(1.0, 1e-14)
}

test "points have a line just if their offset from it is within a third of their length" (
  seed: u32,
) {
  var rng = random.new(seed)
  along = random_point(edit rng).normalize_or_zero()
  across = along.unit_perpendicular() else panic("no direction")
  (offset, scale) = (each(0.0, 0.33, 0.34, 1.0), each(1.0, 1e-90, 1e90))

  // The offset is shared between the two other axes in any way.
  turn = 2.0 * rng.float()
  (u, v) = (across * (offset * turn.cos()), along.cross(across) * (offset * turn.sin()))
  corners = [along + u + v, along - u - v, u - v - along, v - u - along]
  line = Moments.of(corners, corner => corner * scale).line_fit()
  expect (line is not none) == (offset < 1.0 / 3.0)

  if line is some(fit) {
    expect fit.direction.cross(along).length() < 1e-9
    expect (fit.length / scale).is_near(1.0, 1e-9) and (fit.offset / scale).is_near(offset, 1e-6)
  }
}

test "a point has no line, however often it's repeated" (count: u8) {
  expect Moments.of(List.filled(count, vec3(0.1, 0.2, 0.3)), point => point).line_fit() is none
}
