// Moves the borders between regions to where their planes meet.
//
// Growth is greedy: the first region to reach an edge takes all that's within tolerance of it,
// including the start of the next face.

import parallel
import ../geometry/planes { Plane }
import ./clouds { Cloud, Site }
import ./folds
import ./merging
import ./plain_faces
import ./regions { Label, Regions, Tolerance, is_flat_when_thinned, moments_of }
import ./strips

// Planes and borders each improve the other. Flat faces need two or three rounds, but the borders
// on a curved or very noisy surface can drift for hundreds, and get no better.
const max_rounds = 3

// With one link, a table top could creep along the outliers of a wall, a site at a time.
const least_links_in_a_corner = 2

// Returns merged regions with good borders. The sites of those that couldn't be patches go to
// their neighbors where they fit.
pub fn refined(cloud: Cloud, tolerance: Tolerance, min_size: Int, grown: Regions) -> Regions {
  var regions = merging.merged(cloud, tolerance, grown)

  // A small face may only reach the minimum once it has its edges back, so at first only scraps go.
  for least_size in [min_size / 2, min_size] {
    for _ in 0..max_rounds {
      count_before = regions.planes.size
      has_moved = move_sites(cloud, tolerance, edit regions)
      folds.share_out(cloud, tolerance, edit regions)
      dissolve_weak_regions(cloud, tolerance, least_size, edit regions)
      regions = merging.merged(cloud, tolerance, regions)
      if not has_moved and regions.planes.size == count_before { break }
    }
  }

  follow_lines(cloud, tolerance, edit regions)
  regions
}

// In a corner of a face, a scan line goes on beyond the ones beside it, and has no surface there.
// Its region follows it for as long as it stays near the plane.
fn follow_lines(cloud: Cloud, tolerance: Tolerance, edit regions: Regions) {
  var is_reached = copy cloud.is_on_line, pending = List<Site>()
  for site, is_start in is_reached {
    if is_start { pending.push(Site(site)) }
  }

  while pending.pop() is some(site) {
    label = regions.labels[site] else continue
    for other in cloud.linked_to(site) {
      is_taken = regions.labels[other] is none
        and tolerance.is_near(regions.planes[label], cloud.positions[other])
      if is_taken { regions.labels[other] = label }
      if cloud.surfaces[other] is none and (is_taken or not is_reached[other]) {
        is_reached[other] = true
        pending.push(other)
      }
    }
  }
}

// Gives each site to the best region that reaches it, and returns whether any site moved. The
// planes stay fixed and a site only moves to a nearer one, so this ends.
fn move_sites(cloud: Cloud, tolerance: Tolerance, edit regions: Regions) -> Bool {
  var has_moved = false
  for site, edit label in regions.labels {
    if label is some(own) and not tolerance.is_near(regions.planes[own], cloud.positions[site]) {
      label = none
      has_moved = true
    }
  }

  var is_queued = parallel.filled_by(
    cloud.size(),
    site => better_region(cloud, tolerance, regions, site) is not none,
  )
  var queue = Deque<Site>()
  for site, queued in is_queued {
    if queued { queue.push_back(Site(site)) }
  }

  while queue.pop_front() is some(site) {
    is_queued[site] = false
    better = better_region(cloud, tolerance, regions, site) else continue
    regions.labels[site] = better
    has_moved = true
    for other in cloud.linked_to(site) {
      if not is_queued[other] and regions.labels[other] != better {
        is_queued[other] = true
        queue.push_back(other)
      }
    }
  }

  has_moved
}

// Returns the region that a site should move to, if there is one. As in growth, a region only
// reaches out from its aligned sites, or a table top would creep along the wall behind it.
fn better_region(cloud: Cloud, tolerance: Tolerance, regions: Regions, site: Int) -> Label? {
  position = cloud.positions[site]
  own = regions.labels[site]
  linked = cloud.linked_to(site)

  // An anchor may have very many links, so each region is only tried once.
  var candidates = List<Label>()
  for other in linked {
    if regions.labels[other] is some(label) and label != own { candidates.push_unique(label) }
  }

  var best = own
  for label in candidates {
    plane = regions.planes[label]
    if not tolerance.is_near(plane, position) { continue }
    if best is some(rival)
        and regions.planes[rival].distance_to(position) <= plane.distance_to(position) {
      continue
    }

    spreads_here = linked.any(other => {
      regions.labels[other] == label and tolerance.is_aligned(plane, cloud.surfaces[other])
    })

    is_reached = spreads_here or (own is none and is_surrounded(cloud, regions, site, label))
    if not is_reached { continue }
    if own is some(owner) and is_held(cloud, tolerance, site, regions.planes[owner], plane) {
      continue
    }

    best = label
  }

  if best == own { none } else { best }
}

// Noise can spoil every normal in a small area, and growth leaves a hole there. A region fills it
// by taking the free sites that have most of their links to it. In a corner every normal is a
// blend, and a site's links are shared among several regions, so those count together.
fn is_surrounded(cloud: Cloud, regions: Regions, site: Int, label: Label) -> Bool {
  linked = cloud.linked_to(site)
  own = linked.count(other => regions.labels[other] == label)
  taken = linked.count(other => regions.labels[other] is not none)
  2 * own > linked.size or (own >= least_links_in_a_corner and 2 * taken > linked.size)
}

// A site that's aligned with its plane only leaves for one that also fits its neighbors better.
// Going by its own distance alone would slice a noisy face into an upper and a lower layer.
fn is_held(cloud: Cloud, tolerance: Tolerance, site: Int, own: Plane, rival: Plane) -> Bool {
  if not tolerance.is_aligned(own, cloud.surfaces[site]) { return false }

  around = moments_of(cloud, cloud.linked_to(site))
  around.mean_square_from(own) <= around.mean_square_from(rival)
}

// Frees the sites of each region that's too small, isn't a sheet or adds nothing.
fn dissolve_weak_regions(cloud: Cloud, tolerance: Tolerance, min_size: Int, edit regions: Regions) {
  var point_counts = List.filled(regions.planes.size, 0)
  for site in cloud.site_of {
    if regions.labels[site] is some(label) { point_counts[label] += 1 }
  }

  members = regions.members()
  is_sheet = parallel.map(members, sites => {
    fit = moments_of(cloud, sites).fit() else return false
    is_flat = (fit.is_flat() and not plain_faces.is_ribbon(cloud, tolerance, sites, fit))
      or is_flat_when_thinned(cloud, sites, fit.plane, tolerance.distance)
    is_flat and not strips.is_one_line(cloud, tolerance, regions, sites, fit)
  })

  sheet_sizes =
    List.filled_by(members.size, label => if is_sheet[label] { members[label].size } else { 0 })
  is_strong = parallel.filled_by(members.size, label => {
    point_counts[label] >= min_size
      and is_sheet[label]
      and not is_redundant(cloud, tolerance, regions, sheet_sizes, members[label])
  })

  strips.hand_over(cloud, tolerance, members, sheet_sizes, edit regions)
  for edit label in regions.labels {
    if label is some(own) and not is_strong[own] { label = none }
  }
}

// Whether three quarters of a region could just as well be in the larger sheets that it's linked
// to. Such a region is noise, or a false bevel along an edge.
fn is_redundant(
  cloud: Cloud,
  tolerance: Tolerance,
  regions: Regions,
  sheet_sizes: [Int],
  sites: [Site],
) -> Bool {
  size = sites.size
  var needed = 0
  for site in sites {
    fits_elsewhere = cloud.linked_to(site).any(other => {
      regions.labels[other] is some(theirs)
        and sheet_sizes[theirs] > size
        and tolerance.is_near(regions.planes[theirs], cloud.positions[site])
    })

    if not fits_elsewhere { needed += 1 }
    if 4 * needed > size { return false }
  }

  true
}
