import random
import vectors { vec3 }
import ../tests/scenes { dust, east, grid, north, shaken, square, up }

fn Cloud.are_linked(self, a: Int, b: Int) -> Bool { @linked_to(@site_of[a]).has(@site_of[b]) }

test "the links are those that the README describes" (seed: u32) {
  var rng = random.new(seed)
  points = shaken(edit rng, square(vec3(5.0, 5.0, 9.0), 6), 0.2) + dust(edit rng, 20, 30.0)
  (count, spacing_rank) = each((3, 3), (16, 4), (21, 6))
  cloud = Cloud(points, count)

  // Each row begins with the point's distance from itself.
  ranked = points.map(a => points.map(b => (b - a).length()).sorted_by(length => length))
  for a in 0..points.size {
    expected = List.filled_by(points.size, b => b).filter(b => {
      length = (points[b] - points[a]).length()
      is_among_nearest = length <= ranked[a][count] or length <= ranked[b][count]
      spacing = min(ranked[a][spacing_rank], ranked[b][spacing_rank])
      a != b and is_among_nearest and length <= 3.0 * spacing
    })

    expect cloud.linked_to(cloud.site_of[a]).sorted()
      == expected.map(b => cloud.site_of[b]).sorted()
  }
}

test "links go both ways across batches" {
  var rng = random.new(1)
  cloud = Cloud(dust(edit rng, batch_size * 2 + 5, 1.0), 6)
  for site in 0..cloud.size() {
    expect not cloud.linked_to(site).is_empty()
    expect cloud.linked_to(site).all(other => cloud.linked_to(other).has(Site(site)))
  }
}

test "a small cluster isn't linked to a distant one, though it has too few neighbors of its own" {
  cloud = Cloud(square(Point.zero(), 3) + square(east * 20.0, 3), 16)
  expect cloud.are_linked(each(0..9), each(9..18)) == false
  expect cloud.are_linked(0, 8)
}

test "copies of a point share a site" {
  points = square(Point.zero(), 4).repeat(20) + [vec3(0.5, 0.5, -0.0)]
  cloud = Cloud(points, 16)
  expect cloud.size() == 16
  expect cloud.site_of.map(site => cloud.positions[site]) == points
}

test "a surface faces the way its neighbors do, despite a stray point above it" {
  cloud = Cloud(square(Point.zero(), 9) + [vec3(4.5, 4.5, 2.9)], 16)
  expect cloud.are_linked(40, 81)
  expect cloud.site_of[..81].all(site => cloud.surfaces[site]?.normal == up)
}

test "a line has no surface, and nor do fewer than three points" {
  cloud = Cloud(grid(Point.zero(), east + up, each(0, 1, 2, 30), north, 1), 16)
  expect cloud.surfaces.all(surface => surface is none)
}
