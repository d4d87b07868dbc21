import random
import vectors { vec3 }
import ../tests/links { Links }
import ../tests/scenes { dust, east, grid, indexes, north, shaken, square, up }

fn Cloud.are_linked(self, a: Int, b: Int) -> Bool { @linked_to(@site_of[a]).has(@site_of[b]) }

test "the links are those that the README describes" (seed: u32) {
  var rng = random.new(seed)
  spot = grid(vec3(11.5, 7.0, 9.0), east * 0.05, 4, north * 0.05, 4)
  points = shaken(edit rng, square(vec3(5.0, 5.0, 9.0), 6), 0.2)
    + shaken(edit rng, spot, 0.02)
    + dust(edit rng, 20, 30.0)
  count = each(3, 16, 21)
  cloud = Cloud(points, count, 0.3)
  links = Links(points, count, 0.3)
  for a in 0..points.size {
    expected = indexes(0, points.size).filter(b => {
      links.is_close(a, b) or links.is_on_surface(a, b) or links.is_on_surface(b, a)
    })

    // The next test checks the line links.
    site = cloud.site_of[a]
    expect cloud.linked_to(site).sorted()
      == (expected.map(b => cloud.site_of[b]) + cloud.across_lines_from(site)).sorted()
  }
}

test "the line links are those that the README describes" (seed: u32) {
  var rng = random.new(seed), points = List<Point>(), y = 0.0

  // Some lines are out of the plane, askew or coarser, and some are too far apart to be linked.
  for _ in 0..6 {
    y += 3.0 * 18.0.pow(rng.float().powi(2))
    start = vec3(rng.float(), y, if rng.chance(0.3) { 9.0 * rng.normal() } else { 0.0 })
    along = east + if rng.chance(0.3) { north * rng.float() } else { Point.zero() }
    points += shaken(edit rng, grid(start, along, 20, Point.zero(), 1), 0.02 + rng.float().powi(3))
  }

  expect_true_line_links(points + dust(edit rng, 10, 30.0))
}

test "so are the links between groups of lines" (seed: u32) {
  var rng = random.new(seed), points = List<Point>(), y = 0.0
  for _ in 0..9 {
    y += if rng.chance(0.6) { 0.5 + 3.0 * rng.float() } else { 4.0 + 8.0 * rng.float() }
    start = vec3(rng.float(), y, if rng.chance(0.1) { 5.0 * rng.normal() } else { 0.0 })
    points += shaken(edit rng, grid(start, east, 12, Point.zero(), 1), 0.02 + 0.2 * rng.float())
  }

  expect_true_line_links(points)
}

test "so are the links that are left among bars and dense parts" (seed: u32) {
  var rng = random.new(seed), points = List<Point>(), at = Point.zero()
  for _ in 0..5 {
    // A dense part may be short, have its lines farther apart, or turn away.
    (columns, rows, apart) = if rng.chance(0.35) {
      (
        rng.between(8, 12),
        rng.between(5, 7),
        [north, north * 4.0, north * 4.0 + up * 4.0][rng.below(3)],
      )
    } else {
      (24, rng.between(1, 1 + rng.below(2)), north)
    }

    points += shaken(
      edit rng,
      grid(at + east * rng.float(), east, columns, apart, rows),
      0.02 + 0.2 * rng.float(),
    )
    at += apart * F64(rows) + north * (3.0 + 20.0 * rng.float())
  }

  specks = dust(edit rng, 3, 1.0).map(speck => east * (24.0 * speck.x) + at * speck.y)
  expect_true_line_links(points + specks)
}

fn expect_true_line_links(points: [Point]) {
  (count, tolerance) = each((16, 0.1), (16, 1.0), (7, 1.0))
  cloud = Cloud(points, count, tolerance)
  links = Links(points, count, tolerance)
  for a, site in cloud.site_of {
    expected = indexes(0, points.size).filter(b => links.is_across_lines(a, b))
    expect Set.of(cloud.across_lines_from(site)) == Set.of(expected.map(b => cloud.site_of[b]))
    expect cloud.is_on_line[site] == links.has_linked_flank(a)
  }
}

test "the anchors and their wide links are those that the README describes" (seed: u32) {
  var rng = random.new(seed)
  points = shaken(edit rng, square(Point.zero(), 6), 0.2)
    + dust(edit rng, 60, 2.0)
    + dust(edit rng, 20, 30.0)
  (count, tolerance) = (each(3, 16), each(0.2, 0.6))
  cloud = Cloud(points, count, tolerance)
  links = Links(points, count, tolerance)
  expect cloud.site_of.map(site => cloud.anchor_of[site])
    == links.anchor_of.map(index => cloud.site_of[index])

  found = cloud.thinned().wide_neighbors(cloud.is_crowded, count)
  for a, site in cloud.site_of {
    if not cloud.is_anchor(site) { continue }
    expected = indexes(0, points.size).filter(b => links.is_wide(a, b)).map(b => cloud.site_of[b])
    expect found.filter(each => each.anchor == site).flat_map(each => each.others).sorted()
      == expected.sorted()
  }
}

test "the thinned cloud's line links are those that the README describes" (seed: u32) {
  var rng = random.new(seed)
  lines = grid(Point.zero(), east * 0.5, 40, north * (7.0 + 30.0 * rng.float()), 4)
  points = shaken(edit rng, lines, 0.1)
  cloud = Cloud(points, 16, 1.0)
  links = Links(points, 16, 1.0)
  found = cloud.thinned().line_sites(16, 1.0)
  for a, site in cloud.site_of {
    if not cloud.is_anchor(site) { continue }
    expected = indexes(0, points.size).filter(b => links.is_across_thinned_lines(a, b))
    expect Set.of(found.filter(each => each.site == site).flat_map(each => each.flanks))
      == Set.of(expected.map(b => cloud.site_of[b]))
  }
}

test "added links go both ways, and keep the old ones" {
  var cloud = Cloud(square(Point.zero(), 5), 4, 0.01)
  before = List.filled_by(25, site => copy cloud.linked_to(site))
  cloud.add_links([Bundle { from: [0, 7], to: [24, 3] }, Bundle { from: [7], to: [12] }])
  for site, old_links in before {
    added: List<Site> = match site {
      0 => [24, 3]
      7 => [24, 3, 12]
      3 | 24 => [0, 7]
      12 => [7]
      else => []
    }

    expect cloud.linked_to(site) == old_links + added
    for place, _ in cloud.linked_to(site) {
      expect (cloud.kind_of_link(site, place) is :wide) == (place >= old_links.size)
    }
  }
}

test "links go both ways across batches" {
  var rng = random.new(1)
  cloud = Cloud(dust(edit rng, batch_size * 2 + 5, 1.0), 6, 0.01)
  for site in 0..cloud.size() {
    expect not cloud.linked_to(site).is_empty()
    expect cloud.linked_to(site).all(other => cloud.linked_to(other).has(Site(site)))
  }
}

test "a small cluster isn't linked to a distant one, though it has too few neighbors of its own" {
  cloud = Cloud(square(Point.zero(), 3) + square(east * 20.0, 3), 16, 0.01)
  expect cloud.are_linked(each(0..9), each(9..18)) == false
  expect cloud.are_linked(0, 8)
}

test "copies of a point share a site" {
  points = square(Point.zero(), 4).repeat(20) + [vec3(0.5, 0.5, -0.0)]
  cloud = Cloud(points, 16, 0.01)
  expect cloud.size() == 16
  expect cloud.site_of.map(site => cloud.positions[site]) == points
}

test "a surface faces the way its neighbors do, despite a stray point above it" {
  cloud = Cloud(square(Point.zero(), 9) + [vec3(4.5, 4.5, 2.9)], 16, 0.01)
  expect cloud.are_linked(40, 81)
  expect cloud.site_of[..81].all(site => cloud.surfaces[site]?.normal == up)
}

test "a line has no surface, and nor do fewer than three points" {
  cloud = Cloud(grid(Point.zero(), east + up, each(0, 1, 2, 30), north, 1), 16, 0.01)
  expect cloud.surfaces.all(surface => surface is none)
}
