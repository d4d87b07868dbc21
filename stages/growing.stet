// Grows regions from the flattest seeds.

import parallel
import ../geometry/planes { Plane }
import ./clouds { Cloud, Site, Surface }
import ./regions { Label, Regions, Tolerance, moments_of }

// Returns regions of any size. Small ones keep their sites, so that each isn't grown over again
// from every seed in it.
pub fn grow_regions(cloud: Cloud, tolerance: Tolerance) -> Regions {
  var regions = Regions { labels: List<Label?>.filled(cloud.size(), none), planes: [] }
  grow_free_sites(cloud, tolerance, edit regions)
  regions
}

// Adds regions that are made of the sites that aren't in one yet.
pub fn grow_free_sites(cloud: Cloud, tolerance: Tolerance, edit regions: Regions) {
  for seed in seeds(cloud, tolerance, regions.labels) {
    if regions.labels[seed.site] is not none { continue }
    plane = grow(cloud, tolerance, seed.site, Label(regions.planes.size), edit regions.labels)
    regions.planes.push(plane)
  }
}

// Grows the faces that have only two scan lines, as a bevel may. Neither line has a flank in its
// plane on both sides, so they have no surface until the faces around them have taken the rest.
pub fn grow_pairs_of_lines(edit cloud: Cloud, tolerance: Tolerance, edit regions: Regions) {
  var has_pairs = false
  for site in 0..cloud.size() {
    if not cloud.is_on_line[site] or regions.labels[site] is not none { continue }
    flank = cloud.across_lines_from(site).first_where(other => regions.labels[other] is none)
      else continue
    free = (cloud.linked_to(site) + cloud.linked_to(flank)).filter(
      other => regions.labels[other] is none
    )
    cloud.set_surface(site, moments_of(cloud, free).fit().map(fit => Surface.of(fit)))
    has_pairs = true
  }

  if has_pairs { grow_free_sites(cloud, tolerance, edit regions) }
}

// Roughness is thickness over width, so that a neighborhood that's nearly a line isn't called flat.
data Seed { site: Site, roughness: F64 }

// Returns the free sites whose neighborhoods are flat to within the tolerance, flattest first.
fn seeds(cloud: Cloud, tolerance: Tolerance, labels: [Label?]) -> List<Seed> {
  var found = List<Seed>()
  for site, surface in cloud.surfaces {
    if labels[site] is none and surface is some(known) and known.thickness <= tolerance.distance {
      found.push(Seed { site: Site(site), roughness: known.thickness / known.width })
    }
  }

  parallel.sort_with(edit found, (a, b) => a.roughness < b.roughness)
  found
}

// Labels the free sites that can be reached from a seed, and returns their plane.
//
// The region takes any linked site that's near its plane, but only spreads from those that are also
// aligned with it. So it gets its rim, where neighborhoods straddle an edge and their normals are a
// blend, before those sites can form a false bevel of their own.
fn grow(
  cloud: Cloud,
  tolerance: Tolerance,
  seed: Site,
  label: Label,
  edit labels: [Label?],
) -> Plane {
  surface = cloud.surfaces[seed] else panic("a seed has a surface")
  var plane = Plane { origin: cloud.positions[seed], normal: surface.normal }
  var members: List<Site> = [seed]
  labels[seed] = label

  // Sites with no surface can't be in the core, and an anchor is linked to any number of them.
  neighborhood = cloud.linked_to(seed).count(other => cloud.surfaces[other] is not none)

  // Each pass starts again from the seed, since a better plane may suit sites that were refused.
  // The region grows by a fixed share in every pass but the last, so the total work is linear.
  loop {
    size_before = members.size
    var core = List<Site>(), at = 0
    while at < members.size and (at < size_before or members.size < 4 * size_before) {
      site = members[at]
      at += 1
      if not tolerance.is_near(plane, cloud.positions[site]) { continue }
      if site != seed and not tolerance.is_aligned(plane, cloud.surfaces[site]) { continue }

      core.push(site)
      for other in cloud.linked_to(site) {
        if labels[other] is none and tolerance.is_near(plane, cloud.positions[other]) {
          labels[other] = label
          members.push(other)
        }
      }
    }

    // Until the core outgrows the seed's neighborhood, the seed's normal is the better estimate.
    // It stays so in a face of three scan lines, whose core is only the middle one.
    if core.size > neighborhood
        and moments_of(cloud, core).fit() is some(fit)
        and not (cloud.is_on_line[seed] and 2.0 * fit.width < surface.width) {
      plane = fit.plane
    }

    if members.size - size_before <= size_before / 16 { break }
  }

  // A plane that starts on a ramp can be pulled over to the larger floor beside it. The sites that
  // it has left behind are freed, so that a later seed can grow them.
  for site in members {
    if not tolerance.is_near(plane, cloud.positions[site]) { labels[site] = none }
  }

  plane
}
