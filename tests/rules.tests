// Tries the rules in NOTES.md on generated clouds.

import random
import vectors { vec3 }
import ../flatpatches { Options, Point, Segmentation }
import ../geometry/fitting { Moments }
import ../geometry/planes { Plane }
import ../stages/clouds { Cloud }
import ./checks { expect_convex_hull }
import ./links { Links }
import ./meetings { expect_creases_at_meetings }
import ./rings { expect_sound_boundary, expect_sound_corners }
import ./scenes { cube, dust, east, grid, indexes, north, shaken, turned, up }

type Shape =
  | panel
  | fold
  | dome
  | cable
  | dust
  | copies
  | clumps
  | fine_panel
  | spotted_panel
  | lines

// Returns a heap of shapes that cut through each other, which has no one right answer.
fn jumble(edit rng: random.Rng, shapes: [Shape]) -> List<Point> {
  var points = List<Point>()
  for shape in shapes {
    sheet = grid(Point.zero(), east, rng.between(2, 9), north, rng.between(2, 9))
    made = match shape {
      :panel => sheet
      :fold => sheet + wing(rng.float() * 2.0)
      :dome => sheet.map(point => point + up * (point.length_squared() * 0.04))
      :cable => grid(Point.zero(), east, 15, north, 1)
      :lines => grid(Point.zero(), east * 0.25, 14, north * F64(rng.between(1, 5)), 4)
      :clumps => grid(Point.zero(), east, 3, north, 3).repeat(7)
      :fine_panel => grid(Point.zero(), east * 0.1, 9, north * 0.1, 9)
      :spotted_panel => sheet + grid(dust(edit rng, 1, 1.0)[0], east * 0.03, 4, north * 0.03, 4)
      :dust => dust(edit rng, 25, 8.0)
      :copies => {
        points += rng.sample(points, min(points.size, 20))
        continue
      }
    }

    noisy = shaken(edit rng, made, [0.0, 0.02, 0.2][rng.below(3)])
    shift = dust(edit rng, 1, 8.0)[0]
    placed = if rng.chance(0.5) { turned(edit rng, noisy) } else { noisy }
    points += placed.map(point => point + shift)
  }

  points
}

// Returns a sheet that rises from the west edge of a level one, at an angle in radians.
fn wing(angle: F64) -> List<Point> {
  grid(Point.zero(), up * angle.sin() - east * angle.cos(), 6, north, 8)
}

fn any_options(edit rng: random.Rng) -> Options {
  Options {
    distance_tolerance: [0.0, 0.03, 0.1, 0.3, 5.0][rng.below(5)],
    angle_tolerance_degrees: [0.0, 5.0, 15.0, 40.0, 90.0][rng.below(5)],
    min_patch_size: [0, 3, 10, 30][rng.below(4)],
    neighbor_count: [2, 6, 16, 24][rng.below(4)],
  }
}

// The proof that a patch is one piece takes the cloud's links on trust, so they're checked here.
fn expect_true_links(cloud: Cloud, links: Links) {
  for site in 0..cloud.size() {
    linked = cloud.linked_to(site).map(other => Int(other))
    expect linked.all(other => links.may_join(site, other))
    expect indexes(0, cloud.size())
      .all(other => linked.has(other) or not links.is_surely_close(site, other))
    expect cloud.linked_to(site).all(other => cloud.linked_to(other).any(back => back == site))
  }
}

// Each site is the copies of one point, or else some readings that are near it and have it for
// their mean. stages/readings.tests checks just which readings those are.
fn expect_true_sites(cloud: Cloud, points: [Point], tolerance: F64) {
  for site, position in cloud.positions {
    expect cloud.positions.find(position) == site

    var own = List<Point>()
    for i, point in points {
      if cloud.site_of[i] == site { own.push_unique(point) }
    }

    expect own == [position]
      or (own.size > 1 and (Moments.of(own, point => point).mean - position).length() < 1e-9)
    expect own.all(point => (point - position).length() <= 1.5 * tolerance)
  }
}

fn expect_rules(points: [Point], options: Options) {
  found = flatpatches.segment(points, options)
  expect (found.patches.flat_map(patch => patch.members) + found.leftovers).sorted()
    == indexes(0, points.size)
  expect found.leftovers.is_sorted()
    and found.patches.is_sorted_by(patch => (-patch.members.size, patch.members[0]))

  labels = found.labels()
  for i, point in points { expect labels[points.find(point) else i] == labels[i] }

  cloud = flatpatches.draft(points, options).cloud
  expect_true_sites(cloud, points, options.distance_tolerance)
  links = Links(cloud.positions, options.neighbor_count, options.distance_tolerance)
  places = found.patches.map(patch => patch.members.map(member => Int(cloud.site_of[member])))
  expect_true_links(cloud, links)
  expect places.all(members => links.reached_from([members[0]], members).size == members.size)
  for patch in found.patches {
    members = patch.members.map(member => points[member])
    expect patch.members.is_sorted() and members.size >= options.min_patch_size
    expect members.all(point => patch.plane.distance_to(point) <= options.distance_tolerance)
    if options.snap_angle_degrees == 0.0 {
      expect_balanced(patch.plane, members)
    } else {
      expect_fitted_or_snapped(patch.plane, members, options)
    }

    expect_convex_hull(patch.outline, patch.plane, members, 1e-9)
    expect_sound_boundary(patch, points, options.distance_tolerance)
  }

  expect_sound_creases(found, links, places)
  expect_creases_at_meetings(found, cloud, options)
  expect_sound_corners(found, options.distance_tolerance)
}

// The residuals of a least-squares plane add up to nothing, and would turn it neither way.
fn expect_balanced(plane: Plane, members: [Point]) {
  var offsets = Point.zero(), torque = Point.zero()
  for point in members {
    offsets += point - plane.origin
    torque += (point - plane.origin).cross(plane.normal) * plane.height_of(point)
  }

  expect plane.normal.length().is_near(1.0, 1e-14)
  expect plane.normal.component(plane.normal.dominant_axis()) > 0.0
  expect offsets.length() < 1e-9 and torque.length() < 1e-9
}

fn expect_fitted_or_snapped(plane: Plane, members: [Point], options: Options) {
  fitted = Moments.of(members, point => point).fit()?.plane else panic("the members have no plane")
  expect_balanced(fitted, members)
  expect plane.origin == fitted.origin
    and plane.normal.component(plane.normal.dominant_axis()) > 0.0

  limit = options.snap_angle_degrees
  expect degrees_between(plane.normal, fitted.normal) <= limit + 1e-9

  slope = degrees_between(up, fitted.normal * 1.0.copysign(fitted.normal.z))
  target = if slope < 45.0 { up } else { Point.of(fitted.normal.xy(), 0.0).normalize_or_zero() }
  if plane.normal == up or plane.normal.z == 0.0 {
    expect (plane.normal - target).length() < 1e-14
  } else {
    // It's only left as it is if it's beyond the angle, or if snapping would have lost a member.
    expect plane == fitted
    expect min(slope, 90.0 - slope) > limit - 1e-9
      or members.any(
        point => (point - plane.origin).dot(target).abs() > options.distance_tolerance - 1e-9
      )
  }
}

fn degrees_between(a: Point, b: Point) -> F64 { a.cross(b).length().atan2(a.dot(b)).to_degrees() }

fn expect_sound_creases(found: Segmentation, links: Links, places: [List<Int>]) {
  expect found.creases.is_sorted_by(crease => crease.patches)
  for crease in found.creases {
    expect crease.patches.0 < crease.patches.1
    (a, b) = (found.patches[crease.patches.0], found.patches[crease.patches.1])
    (first, second) = (places[crease.patches.0], places[crease.patches.1])
    expect first.any(one => second.any(other => links.may_join(one, other)))
    expect (crease.end - crease.start).dot(a.plane.normal.cross(b.plane.normal)) > 0.0
    for end in [crease.start, crease.end] {
      expect a.plane.distance_to(end) < 1e-9 and b.plane.distance_to(end) < 1e-9
    }
  }
}

test "the rules hold for a jumble of shapes" (seed: u32, shapes: [Shape; 5]) {
  var rng = random.new(seed)
  points = jumble(edit rng, shapes)
  expect_rules(points, any_options(edit rng))
}

test "the rules hold for a jumble that's nearly level or upright, at any snap angle" (
  seed: u32,
  shapes: [Shape; 4],
) {
  var rng = random.new(seed)
  (tilt, is_on_end) = ([0.001, 0.03, 0.2][rng.below(3)] * rng.float(), rng.chance(0.5))
  points = jumble(edit rng, shapes).map(point => {
    height = point.z + tilt * point.x
    if is_on_end { vec3(height, point.y, point.x) } else { vec3(point.x, point.y, height) }
  })

  options = Options { ..any_options(edit rng), snap_angle_degrees: [0.5, 3.0, 10.0][rng.below(3)] }
  expect_rules(points, options)

  // Snapping costs no patch its place, and gives none a new member.
  before = flatpatches.segment(points, Options { ..options, snap_angle_degrees: 0.0 }).patches
  after = flatpatches.segment(points, options).patches
  expect after.size == before.size
  expect before.all(was => after.any(patch => Set.of(was.members).has_all(Set.of(patch.members))))
}

type Step = Int where 0 <= it <= 3

test "the rules hold on a small lattice, where everything ties" (
  seed: u32,
  cells: List<(Step, Step, Step)>,
) {
  var rng = random.new(seed)
  points = cells.map(((x, y, z)) => vec3(F64(x), F64(y), F64(z / 3)))
  expect_rules(points, any_options(edit rng))
}

test "any coordinates at all are either refused or shared out" (
  seed: u32,
  triples: List<(F64, F64, F64)>,
) {
  var rng = random.new(seed)
  points = triples.map(((x, y, z)) => vec3(x, y, z))
  options = any_options(edit rng)
  found = flatpatches.segment(points, options) catch :point(index) {
    expect not points[index].is_finite() or points[index].max_abs_component() > 1e100
    return
  }

  expect found.labels().size == points.size
  for patch in found.patches {
    expect patch.outline.size >= 3 and patch.outline.all(corner => corner.is_finite())
    expect_sound_boundary(patch, points, options.distance_tolerance)
  }
}

test "the order of the points doesn't change which go together" (seed: u32) {
  var rng = random.new(seed)
  var points = shaken(edit rng, cube(7), 0.1) + dust(edit rng, 30, 7.0)
  options = Options { distance_tolerance: 0.15, angle_tolerance_degrees: 20.0, min_patch_size: 10 }
  before = groups_of(points, options)
  rng.shuffle(edit points)
  expect not before.is_empty() and groups_of(points, options) == before
}

// Returns each patch as its members' x coordinates, in an order that doesn't depend on indexes.
fn groups_of(points: [Point], options: Options) -> List<List<u64>> {
  patches = flatpatches.segment(points, options).patches
  patches.map(patch => patch.members.map(member => points[member].x.bits()).sorted()).sorted()
}

test "a cloud at the limits of a float's range or precision gets sound outlines and boundaries" (
  seed: u32,
  shapes: [Shape; 2],
) {
  var rng = random.new(seed)
  (scale, shift) = each(
    (10.0.powi(rng.between(-165, -140)), 0.0),
    (1e98, 0.0),
    (1.0, 10.0.powi(rng.between(13, 17))),
  )
  points = jumble(edit rng, shapes).map(point => point * scale + vec3(shift, shift, 0.0))
  options = any_options(edit rng)
  found = flatpatches.segment(points, Options {
    ..options,
    distance_tolerance: options.distance_tolerance * scale,
    snap_angle_degrees: each(0.0, 10.0),
  })

  for patch in found.patches {
    expect patch.outline.size >= 3 and patch.outline.all(corner => corner.is_finite())
    expect_sound_boundary(patch, points, options.distance_tolerance * scale)
  }

  expect found.creases.all(crease => crease.start.is_finite() and crease.end.is_finite())
}
