// Finds the stray members, such as specks on a window's glass.
//
// They're far from everything, so their links are long. That says nothing about how finely their
// patch is measured, and mustn't make an opening around them look like ordinary space.

import parallel
import ./clouds { Cloud, Site }
import ./regions { Regions }

// Among points at random, about one in a thousand has this many times the spacing beside it.
const least_spacing_ratio = 2.25

// Any more are a thinly measured part of the surface.
const max_group_size = 12

// Returns the strays, in groups that are linked together. Two groups may overlap.
pub fn groups_in(cloud: Cloud, regions: Regions) -> List<List<Site>> {
  sites = List.filled_by(cloud.size(), site => Site(site))
  starts = parallel.filter(sites, site => limit_at(cloud, regions, site) is not none)
  parallel.map(starts, site => group_from(cloud, regions, site)).filter_map(group => group)
}

// Returns the spacing that the strays around a member are over, if it's over that itself.
fn limit_at(cloud: Cloud, regions: Regions, site: Site) -> F64? {
  label = try regions.labels[site]

  // Its spacing may be that of the noise, or of a clump.
  if cloud.is_crowded[site] and cloud.has_wide_links(site) { return none }

  var densest = site
  for other in cloud.linked_to(site) {
    if cloud.spacings[other] < cloud.spacings[densest] and regions.labels[other] == label {
      densest = other
    }
  }

  // The limit goes by the median spacing there. Counting first saves sorting for nearly every site.
  around = cloud.narrow_links_from(densest)
  denser = around.count(other => least_spacing_ratio * cloud.spacings[other] < cloud.spacings[site])
  if 2 * denser <= around.size { return none }

  spacings = around.map(other => cloud.spacings[other]).sorted_by(spacing => spacing)
  least_spacing_ratio * spacings[spacings.size / 2]
}

fn group_from(cloud: Cloud, regions: Regions, start: Site) -> List<Site>? {
  limit = try limit_at(cloud, regions, start)
  var group: List<Site> = [start], at = 0
  while at < group.size {
    for other in cloud.linked_to(group[at]) {
      if cloud.spacings[other] > limit and regions.labels[other] == regions.labels[start] {
        group.push_unique(other)
        if group.size > max_group_size { return none }
      }
    }

    at += 1
  }

  group
}
