// Merges linked regions that agree.

import graph { UnionFind }
import parallel
import ../geometry/fitting { Moments }
import ../geometry/planes { Plane }
import ./clouds { Cloud, Site }
import ./regions { Label, Regions, Tolerance, moments_of }

// Noise puts some sites at the very edge of the tolerance, so any change of plane loses a few. A
// merge may lose this share of each region.
const max_lost_share = 0.02

// A plane that moves by less than this share of the tolerance counts as unchanged. That saves
// scanning a large region for each scrap that joins it.
const negligible_shift = 0.1

type Group { sites: List<Site>, moments: Moments, plane: Plane }

// Returns the regions after all merges, each with a plane that's fitted to its sites. A region
// whose sites have no plane is dropped.
pub fn merged(cloud: Cloud, tolerance: Tolerance, regions: Regions) -> Regions {
  var groups = parallel.map(regions.members(), sites => group_of(cloud, sites))

  // The pairs that are closest to parallel go first.
  var pairs = Set.of(regions.contacts(cloud).map(contact => contact.labels)).keys()
  pairs.sort_by(
    ((a, b)) => regions.planes[a].normal.cross(regions.planes[b].normal).length_squared()
  )

  // A merge moves a plane, so a pair that was refused may agree in the next pass.
  var sets = UnionFind.new()
  loop {
    var has_merged = false
    for (first, second) in pairs {
      (a, b) = (sets.find(first), sets.find(second))
      if a == b { continue }
      plane = common_plane(cloud, tolerance, groups[a], groups[b]) else continue
      _ = sets.union(a, b)
      (one, other) = (groups[a].take(), groups[b].take())
      groups[sets.find(a)] =
        joined(one else panic("a has a plane"), other else panic("b has a plane"), plane)
      has_merged = true
    }

    if not has_merged { return regions_of(cloud, groups) }
  }
}

fn group_of(cloud: Cloud, sites: [Site]) -> Group? {
  moments = moments_of(cloud, sites)
  Group { sites, moments, plane: (try moments.fit()).plane }
}

// Returns the plane that two groups would share, if they face the same way and it suits them both.
fn common_plane(cloud: Cloud, tolerance: Tolerance, first: Group?, second: Group?) -> Plane? {
  a = try first
  b = try second
  if not tolerance.agree(a.plane.normal, b.plane.normal) { return none }

  plane = (try a.moments.joined(b.moments).fit()).plane
  if a.is_suited_by(plane, cloud, tolerance) and b.is_suited_by(plane, cloud, tolerance) {
    plane
  } else {
    none
  }
}

fn Group.is_suited_by(self, plane: Plane, cloud: Cloud, tolerance: Tolerance) -> Bool {
  shift_squared = @moments.mean_square_from(plane) - @moments.mean_square_from(@plane)
  if shift_squared <= (negligible_shift * tolerance.distance).powi(2) { return true }

  lost = @sites.count(site => not tolerance.is_near(plane, cloud.positions[site]))
  F64(lost) <= max_lost_share * F64(@sites.size)
}

fn joined(take a: Group, take b: Group, plane: Plane) -> Group {
  // Only the shorter list is copied.
  if a.sites.size < b.sites.size { swap(edit a, edit b) }
  a.sites.extend(b.sites)
  Group { sites: a.sites, moments: a.moments.joined(b.moments), plane }
}

fn regions_of(cloud: Cloud, groups: [Group?]) -> Regions {
  var regions = Regions { labels: List<Label?>.filled(cloud.size(), none), planes: [] }
  for group in groups {
    kept = group else continue
    for site in kept.sites { regions.labels[site] = Label(regions.planes.size) }
    regions.planes.push(kept.plane)
  }

  regions
}
