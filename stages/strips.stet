// Clears away the narrow regions that scan lines make by accident.
//
// Any two parallel lines are in a plane. So the last lines on the two sides of an edge can make a
// region that's as flat as any face, and so can a cable and the scan line below it.

import parallel
import ../geometry/fitting { Fit }
import ./clouds { Cloud, Site }
import ./plain_faces { max_ribbon_width }
import ./regions { Label, Regions, Tolerance, moments_of }
import ./scan_lines

// This many of a strip's sites are enough to tell a line from a face.
const sample_size = 100

// A line is also in a plane where it bends round an edge. That makes a region of a neighborhood or
// two, which has enough points for a patch if they were read several times.
const max_anchors_in_a_bend = 64

// A site of a strip, and the nearest of the faces beside the strip that it fits, if any.
data Share { site: Site, face: Label? }

// Gives each false strip's sites to the faces beside it, or else frees them. `sheet_sizes` is 0 for
// a region that isn't a sheet.
pub fn hand_over(
  cloud: Cloud,
  tolerance: Tolerance,
  members: [List<Site>],
  sheet_sizes: [Int],
  edit regions: Regions,
) {
  shares =
    parallel.map(members, sites => shares_if_false(cloud, tolerance, regions, sheet_sizes, sites))
  for share in shares.flatten() { regions.labels[share.site] = share.face }
}

// Returns nothing unless a region is a false strip.
fn shares_if_false(
  cloud: Cloud,
  tolerance: Tolerance,
  regions: Regions,
  sheet_sizes: [Int],
  sites: [Site],
) -> List<Share> {
  fit = moments_of(cloud, sites).fit() else return []
  is_bend = fit.width > tolerance.distance
    and sites.count(site => cloud.is_anchor(site)) <= max_anchors_in_a_bend
  if fit.length < 2.0 * fit.width and not is_bend { return [] }

  faces = larger_faces_beside(cloud, regions, sheet_sizes, sites)
  if faces.is_empty() { return [] }

  shares = sites.map(site => {
    position = cloud.positions[site]
    face = faces.min_by(label => regions.planes[label].distance_to(position))
    fits = face is some(label) and tolerance.is_near(regions.planes[label], position)
    Share { site, face: if fits { face } else { none } }
  })

  is_false = is_false_bevel(tolerance, regions, faces, shares, is_bend)
    or is_cable(cloud, tolerance, regions, faces, shares)
  if is_false { shares } else { [] }
}

fn larger_faces_beside(
  cloud: Cloud,
  regions: Regions,
  sheet_sizes: [Int],
  sites: [Site],
) -> List<Label> {
  var faces = List<Label>()
  for site in sites {
    for other in cloud.linked_to(site) {
      if regions.labels[other] is some(label) and sheet_sizes[label] > sites.size {
        faces.push_unique(label)
      }
    }
  }

  faces
}

// Whether three quarters of a strip fit two faces that meet at an angle. Each has to have its part,
// or a wide tolerance would give a clean part's narrow side to its top. A bend is too wide for
// that.
fn is_false_bevel(
  tolerance: Tolerance,
  regions: Regions,
  faces: [Label],
  shares: [Share],
  is_bend: Bool,
) -> Bool {
  counts = faces.map(label => (shares.count(share => share.face == label), label))
  [(most, a), (next, b), ..] = counts.sorted().reversed() else return false
  4 * (most + next) >= 3 * shares.size
    and (is_bend or 4 * next >= shares.size)
    and not tolerance.agree(regions.planes[a].normal, regions.planes[b].normal)
}

// Whether a strip stands on one face, which it may have cut in two, and is only a line apart from
// that. A line between two faces may be all that's measured of a bevel or a riser.
fn is_cable(
  cloud: Cloud,
  tolerance: Tolerance,
  regions: Regions,
  faces: [Label],
  shares: [Share],
) -> Bool {
  // A floor and a ceiling only touch an upright strip's ends, and it doesn't stand on those.
  along = faces.filter(label => {
    beside = shares.count(
      share => cloud.linked_to(share.site).any(other => regions.labels[other] == label)
    )
    5 * beside >= shares.size
  })

  grounds = if along.is_empty() { faces } else { along[..] }
  ground = regions.planes[grounds[0]]
  if not grounds.all(label => tolerance.is_near(ground, regions.planes[label].origin)) {
    return false
  }

  sample = sample_of(shares.filter(share => share.face is none).map(share => share.site))
  on_a_line = sample.count(site => {
    around = cloud.linked_to(site).filter(other => {
      regions.labels[other] == regions.labels[site]
        and not tolerance.is_near(ground, cloud.positions[other])
    })

    // If lines are far apart, a short run and its flanks can be in a row across them.
    not cloud.across_lines_from(site).any(other => around.has(other))
      and scan_lines.are_in_a_row(cloud.positions, site, around, tolerance.distance)
  })

  2 * on_a_line > sample.size
}

// Whether three quarters of a region's sites are in a row with all that they're linked to in it.
// Noise in the ranges spreads one line into a ribbon, which is flat but may face any way.
pub fn is_one_line(
  cloud: Cloud,
  tolerance: Tolerance,
  regions: Regions,
  sites: [Site],
  fit: Fit,
) -> Bool {
  is_narrow = fit.width <= max_ribbon_width * tolerance.distance
  sample = sample_of(sites)
  on_a_line = sample.count(site => {
    around = cloud.linked_to(site).filter(other => regions.labels[other] == regions.labels[site])
    moments = clouds.moments_around(cloud.positions, site, around)

    // A site and its flanks can be in a row across their lines, but those need room.
    (is_narrow or not cloud.across_lines_from(site).any(other => around.has(other)))
      and scan_lines.row_fit(moments, tolerance.distance) is not none
  })

  4 * on_a_line >= 3 * sample.size
}

fn sample_of(sites: [Site]) -> List<Site> {
  sites.chunks(sites.size / sample_size + 1).map(chunk => chunk[0])
}
