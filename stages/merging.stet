// Merges linked regions that agree.

import graph { UnionFind }
import parallel
import ../geometry/fitting { Moments }
import ../geometry/planes { Plane }
import ./clouds { Cloud, Site }
import ./regions { Label, Regions, Tolerance, moments_of }

// Noise puts some sites at the very edge of the tolerance, so any change of plane loses a few. A
// merge may lose this share of each region.
const max_lost_share = 0.02

// A plane that moves by less than this share of the tolerance counts as unchanged. That saves
// scanning a large region for each scrap that joins it.
const negligible_shift = 0.1

// `name` is the label of one of its regions. It only changes if the group joins a larger one.
type Group { name: Int, sites: List<Site>, moments: Moments, plane: Plane }

// Returns the regions after all merges, each with a plane that's fitted to its sites. A region
// whose sites have no plane is dropped.
pub fn merged(cloud: Cloud, tolerance: Tolerance, regions: Regions) -> Regions {
  members = regions.members()
  var groups = parallel.filled_by(members.size, label => group_of(cloud, label, members[label]))

  // The pairs that are closest to parallel go first.
  var pairs = Set.of(regions.contacts(cloud).map(contact => contact.labels)).keys()
  pairs.sort_by(
    ((a, b)) => regions.planes[a].normal.cross(regions.planes[b].normal).length_squared()
  )

  // A merge moves a plane, so a pair that was refused may agree in the next pass.
  var sets = UnionFind.new()
  loop {
    // Two large groups can touch in thousands of pairs, and a try may scan all of their sites.
    var has_merged = false, tried = Set<(Int, Int)>()
    for (first, second) in pairs {
      (a, b) = (sets.find(first), sets.find(second))
      if a == b { continue }
      one = groups[a] else continue
      other = groups[b] else continue
      if not tried.add((min(one.name, other.name), max(one.name, other.name))) { continue }
      plane = common_plane(cloud, tolerance, one, other) else continue
      _ = sets.union(a, b)
      groups[sets.find(a)] = joined(
        groups[a].take() else panic("a has a plane"),
        groups[b].take() else panic("b has a plane"),
        plane,
      )
      has_merged = true
    }

    if not has_merged { return regions_of(cloud, groups) }
  }
}

fn group_of(cloud: Cloud, name: Int, sites: [Site]) -> Group? {
  moments = moments_of(cloud, sites)
  Group { name, sites, moments, plane: (try moments.fit()).plane }
}

// Returns the plane that two groups would share, if they face the same way and it suits them both.
fn common_plane(cloud: Cloud, tolerance: Tolerance, a: Group, b: Group) -> Plane? {
  if not tolerance.agree(a.plane.normal, b.plane.normal) { return none }

  plane = (try a.moments.joined(b.moments).fit()).plane

  // The smaller is asked first, or a whole plate would be scanned for every stud on it.
  smaller = if a.sites.size < b.sites.size { a } else { b }
  larger = if a.sites.size < b.sites.size { b } else { a }
  if smaller.is_suited_by(plane, cloud, tolerance)
      and larger.is_suited_by(plane, cloud, tolerance) {
    plane
  } else {
    none
  }
}

fn Group.is_suited_by(self, plane: Plane, cloud: Cloud, tolerance: Tolerance) -> Bool {
  shift_squared = @moments.mean_square_from(plane) - @moments.mean_square_from(@plane)
  if shift_squared <= (negligible_shift * tolerance.distance).powi(2) { return true }

  lost = @sites.count(site => not tolerance.is_near(plane, cloud.positions[site]))
  F64(lost) <= max_lost_share * F64(@sites.size)
}

fn joined(take a: Group, take b: Group, plane: Plane) -> Group {
  // Only the shorter list is copied.
  if a.sites.size < b.sites.size { swap(edit a, edit b) }
  a.sites.extend(b.sites)
  Group { name: a.name, sites: a.sites, moments: a.moments.joined(b.moments), plane }
}

fn regions_of(cloud: Cloud, groups: [Group?]) -> Regions {
  var regions = Regions { labels: List<Label?>.filled(cloud.size(), none), planes: [] }
  for group in groups {
    kept = group else continue
    for site in kept.sites { regions.labels[site] = Label(regions.planes.size) }
    regions.planes.push(kept.plane)
  }

  regions
}
