import random
import ../tests/scenes { blurred, dust, east, indexes, north, scattered, up }
import ./clouds { Cloud }

// The README's rule for repeated readings, worked out by brute force on points with no ties.
// Returns the points that each is at one place with, itself included.
fn places_of(points: [Point], neighbor_count: Int, tolerance: F64) -> List<List<Int>> {
  all = indexes(0, points.size)
  neighbors = all.map(a => {
    copy all.sorted_by(b => (points[b] - points[a]).length())[1..=neighbor_count]
  })

  mates = all.map(a => {
    lengths = neighbors[a].map(b => (points[b] - points[a]).length())
    jumps = indexes(1, neighbor_count)
      .filter(i => lengths[i - 1] <= 2.0 * tolerance and lengths[i] > 2.0 * lengths[i - 1])
    are_all_near = lengths.all(length => length <= 2.0 * tolerance)
    greatest = jumps.max_by(i => lengths[i] / lengths[i - 1])
    copy neighbors[a][..greatest else if are_all_near { neighbor_count } else { 0 }]
  })

  var set_of = copy all
  for a in all {
    for b in mates[a] {
      (kept, gone) = (set_of[a], set_of[b])
      if kept != gone {
        set_of = set_of.map(set => if set == gone { kept } else { set })
      }
    }
  }

  sets = all.map(a => all.filter(b => set_of[b] == set_of[a]))
  is_clumped = sets.map(set => {
    mean = Moments.of(set, b => points[b]).mean
    set.size <= 64 and set.all(b => {
      is_flat =
        mates[b].size >= 8 and Moments.of(mates[b] + [b], c => points[c]).fit()?.is_flat() == true
      not mates[b].is_empty() and (points[b] - mean).length() <= 1.5 * tolerance and not is_flat
    })
  })

  counts = all.map(a => neighbors[a].sum(b => neighbors[b].count(c => is_clumped[c])))
  all.map(a => {
    is_repeated =
      is_clumped[a] and 4 * sets[a].sum(b => counts[b]) >= 3 * sets[a].size * neighbor_count.pow(2)
    if is_repeated { sets[a] } else { [a] }
  })
}

test "the readings that share a site are those that the README describes" (seed: u32) {
  var rng = random.new(seed)
  places = dust(edit rng, 12, 3.0 + 20.0 * rng.float())
  var points = dust(edit rng, rng.below(12), 20.0)
  for place in places {
    noise =
      (east + north + if rng.chance(0.2) { Point.zero() } else { up }) * (0.5 * rng.float().powi(2))
    points += blurred(edit rng, [place].repeat(rng.between(2, 12)), noise)
  }

  count = each(8, 16)
  cloud = Cloud(points, count, 1.0)
  for a, expected in places_of(points, count, 1.0) {
    site = cloud.site_of[a]
    expect indexes(0, points.size).filter(b => cloud.site_of[b] == site) == expected
    expect (cloud.positions[site] - Moments.of(expected, b => points[b]).mean).length() < 1e-9
  }
}

test "points at random aren't taken for readings" {
  var rng = random.new(1)
  points = scattered(edit rng, Point.zero(), east * 100.0, north * 100.0, each(0.5, 1.0, 4.0), 0.1)
  expect Cloud(points, 16, 1.0).size() == points.size
}

test "a few repeated places in a large cloud stay as they are" {
  (others, sites) = each((3000, 3001), (5000, 5040))
  var rng = random.new(1)
  points = dust(edit rng, others, 1000.0)
    + blurred(edit rng, [-up * 100.0].repeat(40), (east + north + up) * 0.1)
  expect Cloud(points, 16, 1.0).size() == sites
}
