import random
import vectors { vec3 }
import ../tests/proposals { proposed }
import ../tests/scenes { dust, east, grid, north, turned, up }

// Returns the openings of a wall with a doorway, along a level line at some height. The wall's
// lowest points touch the line.
fn openings_at(height: F64, blur: F64) -> List<(F64, F64)> {
  wall = grid(Point.zero(), north, 32, up, 12)
    .filter(point => not (8.0 < point.y < 24.0 and point.z < 8.0))
  (cloud, regions) = proposed([wall])
  touching = cloud.site_of.filter(site => cloud.positions[site].z < 1.0)
  Rims(cloud, regions, 16, 0.01)
    .openings(cloud, 0, touching, Line { origin: up * height, direction: north }, blur)
    .map(opening => (opening.from, opening.to))
}

test "a tolerance that's far wider than the spacing doesn't hide a doorway" {
  expect openings_at(0.0, blur: each(0.0, 20.0)) == [(7.5, 24.5)]
}

test "an opening is found where the patches touch well away from the line, as at a shallow fold" {
  expect openings_at(-6.0, blur: 10.0) == [(7.5, 24.5)]
}

test "the blocks hide no site that's near a line" (seed: u32) {
  var rng = random.new(seed)
  (cloud, regions) = proposed([dust(edit rng, 600, 30.0).map(point => vec3(point.x, point.y, 0.0))])
  rims = Rims(cloud, regions, 4, 0.01)
  line = Line {
    origin: dust(edit rng, 1, 40.0)[0] - up * 20.0,
    direction: turned(edit rng, [east])[0],
  }

  touching = rng.sample(cloud.site_of, 2)
  ends = touching.map(site => line.position_of(cloud.positions[site])).sorted_by(at => at)
  expected = cloud.site_of.filter(site => {
    point = cloud.positions[site]
    ends[0] <= line.position_of(point) <= ends[1]
      and line.distance_to(point) <= 1.25 * rims.reaches[site].whole
  })

  expect Set.of(rims.sites_along(cloud, 0, touching, line)) == Set.of(touching + expected)
}

test "nor do the blocks and districts hide one that's near a point" {
  var rng = random.new(1)
  (cloud, regions) =
    proposed([dust(edit rng, 9000, 95.0).map(point => vec3(point.x, point.y, 0.0))])
  rims = Rims(cloud, regions, 16, 0.01)
  for place in dust(edit rng, 60, 130.0).map(point => vec3(point.x - 15.0, point.y - 15.0, 0.0)) {
    gaps = cloud.site_of.map(
      site => ((cloud.positions[site] - place).length(), rims.reaches[site].whole)
    )
    near = gaps.filter(((gap, reach)) => gap <= 6.0 * reach)
    longest = near.map(each => each.1).max() else 0.0
    expected = if near.any(each => each.0 <= 3.0 * longest) { some(longest) } else { none }
    expect rims.reach_up_to(cloud, 0, place, 3.0) == expected
  }
}
