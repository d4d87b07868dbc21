// Finds the places that were measured more than once, so that each can be one site.
//
// A point's *mates* are the neighbors that may be readings of its own place, and a *clump* is some
// points that are joined by being mates. README.md has the rule.

import graph { UnionFind }
import parallel
import ../geometry/fitting { Moments }
import ../geometry/planes { Point }
import ./clouds { Nearest, Site }

// Noise of a third of the tolerance seldom takes two readings farther apart than this, or one
// farther from their mean. The second has to be less than a member may be outside a boundary.
const max_mate_in_tolerances = 2.0
const max_radius_in_tolerances = 1.5

// The next neighbor is over this many times as far as the last mate.
const least_jump = 2.0

// Any more may be a small thing, and are crowded enough for wide links if they aren't.
const max_readings = 64

// A reading and fewer mates than this would often be flat by chance.
const least_mates_on_a_surface = 8

// Finding the neighbors again adds about a quarter to the time, which a few clumps aren't worth.
const least_repeated_share = 0.01

// Returns the points with each reading moved to the mean of its place, or none if none is repeated.
pub fn at_their_places(points: [Point], nearest: Nearest, distance_tolerance: F64) -> List<Point>? {
  if points.is_empty() or nearest.of(0).size < least_mates_on_a_surface { return none }

  limit = max_mate_in_tolerances * distance_tolerance
  mate_counts = parallel.filled_by(points.size, site => count_mates(points, site, nearest, limit))
  mates = Mates { nearest, counts: mate_counts }
  clumps =
    parallel.filter(mates.joined(), sites => mates.are_a_clump(points, sites, distance_tolerance))

  var is_clumped = List.filled(points.size, false)
  for sites in clumps {
    for site in sites { is_clumped[site] = true }
  }

  // Among points at random, about one in six is in a clump by chance.
  repeated = parallel.filter(clumps, sites => is_among_clumps(nearest, is_clumped, sites))
  if F64(repeated.sum(sites => sites.size)) < least_repeated_share * F64(points.size) {
    return none
  }

  var places = copy points
  for sites in repeated {
    mean = Moments.of(sites, site => points[site]).mean
    for site in sites { places[site] = mean }
  }

  places
}

// The mates end at the greatest jump. The last may lie beyond a second place that's nearby.
fn count_mates(points: [Point], site: Int, nearest: Nearest, limit: F64) -> u32 {
  var count = 0, last_squared = 0.0, jump_squared = least_jump * least_jump
  for at, other in nearest.of(site) {
    length_squared = (points[other] - points[site]).length_squared()
    if at > 0 and length_squared > jump_squared * last_squared {
      (count, jump_squared) = (at, length_squared / last_squared)
    }

    if length_squared > limit * limit { return u32(count) }
    last_squared = length_squared
  }

  // If a place has more readings than a point has neighbors, there may be no jump among those.
  u32(if count > 0 { count } else { nearest.of(site).size })
}

// `counts` says how many of each site's neighbors are its mates.
type Mates { nearest: read Nearest, counts: List<u32> }

fn Mates.of(self, site: Int) -> [Site] { @nearest.of(site)[..@counts[site]] }

// Returns the sets of sites that are joined by being mates, apart from any that are too large.
fn Mates.joined(self) -> List<List<Site>> {
  var sets = UnionFind.new()
  for site in 0..@counts.size {
    for other in @of(site) { _ = sets.union(site, other) }
  }

  var sizes = List.filled(@counts.size, u32(0)), found = Map<Int, List<Site>>()
  for site in 0..@counts.size { sizes[sets.find(site)] += 1 }
  for site in 0..@counts.size {
    root = sets.find(site)
    if 2 <= sizes[root] <= max_readings { found.get_or_insert(root, []).push(Site(site)) }
  }

  found.values()
}

// A small thing that's cleanly measured is flat somewhere, however wide the tolerance is.
fn Mates.are_a_clump(self, points: [Point], sites: [Site], distance_tolerance: F64) -> Bool {
  mean = Moments.of(sites, site => points[site]).mean
  radius = max_radius_in_tolerances * distance_tolerance
  sites.all(site => @counts[site] > 0 and (points[site] - mean).length() <= radius)
    and not sites.any(site => {
      @counts[site] >= least_mates_on_a_surface
        and clouds.fit_around(points, site, @of(site)) is some(fit)
        and fit.is_flat()
    })
}

// Whether three quarters of the neighbors of some sites' neighbors are in clumps.
fn is_among_clumps(nearest: Nearest, is_clumped: [Bool], sites: [Site]) -> Bool {
  var clumped = 0, all = 0
  for site in sites {
    for other in nearest.of(site) {
      clumped += nearest.of(other).count(next => is_clumped[next])
      all += nearest.of(other).size
    }
  }

  4 * clumped >= 3 * all
}
