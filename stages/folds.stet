// Clears up the borders along shallow folds.
//
// Where two planes cross at a small angle, noise decides which of them a site is nearer to. They go
// on crossing beyond the end of their fold, so the nearer plane alone would give a ramp a trail of
// sites across the whole floor. Such sites are *in doubt*, and go to the face that's around them.

import parallel
import ./clouds { Cloud, Site }
import ./regions { Label, Regions, Tolerance, moments_of }

// A site's neighbors plainly fit its own plane if their mean square from a rival is greater by this
// many times the noise's. Noise alone next to never does that.
const least_excess_in_noise = 3.0

// Noise counts up to the third of a tolerance that README.md advises. Otherwise all of a rough face
// could be in doubt.
const max_noise_in_tolerances = 1.0 / 3.0

// Doubt goes this many links into a region, since the middle of a trail may have no link out of it.
const max_depth = 2

// Gives each site that's in doubt to whichever of its two regions reaches it in the fewest links
// from a site that isn't, or to the nearer plane if they tie. It stays put if neither does.
pub fn share_out(cloud: Cloud, tolerance: Tolerance, edit regions: Regions) {
  var rivals = rivals_of(cloud, tolerance, regions), front = List<Site>()
  for site, rival in rivals {
    if rival is not none { front.push(Site(site)) }
  }

  while not front.is_empty() {
    taken =
      front.filter_map(site => some((site, try taker(cloud, tolerance, regions, rivals, site))))
    for (site, label) in taken {
      regions.labels[site] = label
      rivals[site] = none
    }

    var next = Set<Site>()
    for (site, _) in taken {
      for other in cloud.linked_to(site) {
        if rivals[other] is not none { next.add(other) }
      }
    }

    front = next.keys()
  }
}

// Returns the region that takes a site, if either of its two has reached it yet.
fn taker(
  cloud: Cloud,
  tolerance: Tolerance,
  regions: Regions,
  rivals: [Label?],
  site: Site,
) -> Label? {
  position = cloud.positions[site]
  [try regions.labels[site], try rivals[site]]
    .filter(label => {
      tolerance.is_near(regions.planes[label], position)
        and cloud.linked_to(site)
          .any(other => rivals[other] is none and regions.labels[other] == label)
    })
    .min_by(label => regions.planes[label].distance_to(position))
}

// Returns, for each site that's in doubt, another region that it could just as well be in.
fn rivals_of(cloud: Cloud, tolerance: Tolerance, regions: Regions) -> List<Label?> {
  var rivals = List<Label?>.filled(cloud.size(), none)
  for _ in 0..max_depth {
    rivals =
      parallel.filled_by(cloud.size(), site => rival_at(cloud, tolerance, regions, rivals, site))
  }

  rivals
}

// `known` has the rivals that have been found so far.
fn rival_at(
  cloud: Cloud,
  tolerance: Tolerance,
  regions: Regions,
  known: [Label?],
  site: Int,
) -> Label? {
  own = try regions.labels[site]
  var candidates = List<Label>()
  for other in cloud.linked_to(site) {
    for each in [regions.labels[other], known[other]] {
      if each is some(label) and label != own and regions.face_the_same_way(own, label) {
        candidates.push_unique(label)
      }
    }
  }

  if candidates.is_empty() { return none }

  around = moments_of(cloud, cloud.linked_to(site))
  from_own = around.mean_square_from(regions.planes[own])
  noise = min(from_own, (max_noise_in_tolerances * tolerance.distance).powi(2))
  try candidates.first_where(label => {
    around.mean_square_from(regions.planes[label]) <= from_own + least_excess_in_noise * noise
  })
}
