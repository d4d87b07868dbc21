// Tells the regions that are plainly faces from those that crowded sites may have made out of
// noise.
//
// Where a scan line's points are closer than their noise, they form a thin *ribbon*, which is as
// flat as any face at close range. Only its size and its surroundings give it away.

import graph { UnionFind }
import parallel
import ../geometry/fitting { Fit }
import ../geometry/planes { Plane }
import ./clouds { Cloud, Site, WideNeighbors }
import ./regions { Label, Regions, Tolerance, moments_of }

// A ribbon is under two distance tolerances across, which bounds its width as a standard deviation.
pub const max_ribbon_width = 0.55

// In distance tolerances too. This measure overstates a ribbon that's bent into a ring.
const max_ribbon_breadth = 3.0

// Returns the regions with only the plain faces' sites in them. The labels stay the same.
pub fn among(cloud: Cloud, tolerance: Tolerance, min_size: Int, regions: Regions) -> Regions {
  members = regions.members()

  // These are fitted afresh, since a small region may still have the tilted plane of its seed.
  plain_planes = parallel.map(members, sites => {
    fit = try moments_of(cloud, sites).fit()
    if are_tacked_ribbons(cloud, tolerance, regions, sites) { return none }
    if is_plain_alone(cloud, tolerance, min_size, regions, sites, fit) { fit.plane } else { none }
  })

  // A narrow face may only reach the minimum once it has its edges back.
  is_face = parallel.filled_by(members.size, label => {
    sites = members[label]
    plain_planes[label] is not none
      or (sites.size >= min_size / 2
        and runs_between_faces(cloud, tolerance, regions, plain_planes, sites))
  })

  labels =
    regions.labels.map(label => if label is some(own) and is_face[own] { label } else { none })
  Regions { labels, planes: regions.planes }
}

// Whether a region is ribbons that a few line links join by chance. Together they seem broad, but
// most of the space between them would be empty without wide links.
fn are_tacked_ribbons(cloud: Cloud, tolerance: Tolerance, regions: Regions, sites: [Site]) -> Bool {
  on_lines = sites.count(site => cloud.is_on_line[site])
  if on_lines == 0 or 4 * on_lines >= sites.size { return false }
  if 2 * sites.count(site => cloud.is_crowded[site]) <= sites.size { return false }

  var seen = Set<Site>()
  for start in sites {
    if seen.has(start) { continue }

    // A piece is measured each time that it doubles, so that a large face is soon told. Part of a
    // ribbon may be a little wider than the whole.
    var piece: List<Site> = [start], at = 0
    seen.add(start)
    while at < piece.size {
      goal = 2 * piece.size
      while at < piece.size < goal {
        for other in cloud.narrow_links_from(piece[at]) {
          if regions.labels[other] == regions.labels[start] and not seen.has(other) {
            seen.add(other)
            piece.push(other)
          }
        }

        at += 1
      }

      width = moments_of(cloud, piece).fit()?.width else 0.0
      slack = if at < piece.size { 2.0 } else { 1.0 }
      if width > slack * max_ribbon_width * tolerance.distance { return false }
    }
  }

  true
}

// Whether a region is neither a slice of noise, nor one scan line, nor one clump.
fn is_plain_alone(
  cloud: Cloud,
  tolerance: Tolerance,
  min_size: Int,
  regions: Regions,
  sites: [Site],
  fit: Fit,
) -> Bool {
  // A site covers about the square of its neighborhood's width, which is next to nothing on a line.
  var aligned = 0, area = 0.0
  for site in sites {
    if cloud.surfaces[site] is some(known) and tolerance.agree(fit.plane.normal, known.normal) {
      aligned += 1
      area += known.width * known.width
    }
  }

  if 8 * aligned < sites.size { return false }

  // The sides are those of a rectangle with the same spread. Area over half its perimeter says how
  // broad a strip is, even if it's bent.
  (short_side, long_side) = (fit.width * 12.0.sqrt(), fit.length * 12.0.sqrt())
  breadth = area / (short_side + long_side)
  is_solid = 2.0 * area > short_side * long_side
  is_broad = breadth > max_ribbon_breadth * tolerance.distance
  if fit.width > max_ribbon_width * tolerance.distance and (is_solid or is_broad) { return true }

  // However small a face is, it's no part of a ribbon if it's compact and stands alone. A row of
  // clumps seems broad where they have line links to each other, so its shape counts too.
  breadth > fit.length
    and fit.length < 4.0 * fit.width
    and sites.size >= min_size
    and sites.all(site => {
      cloud.linked_to(site).all(other => regions.labels[other] == regions.labels[site])
    })
}

// Whether a region has two faces along its sides, as the riser of a low step has. A ribbon only has
// them at its ends.
fn runs_between_faces(
  cloud: Cloud,
  tolerance: Tolerance,
  regions: Regions,
  plain_planes: [Plane?],
  sites: [Site],
) -> Bool {
  var sites_beside = Map<Label, Int>()
  for site in sites {
    for label in Set.of(cloud.linked_to(site).filter_map(other => regions.labels[other])) {
      if plain_planes[label] is not none { sites_beside.increment(label) }
    }
  }

  // A dense scan line can cut one face in two, and then the planes beside it go through its middle.
  fit = moments_of(cloud, sites).fit() else return false
  middle = fit.plane.origin
  feet = sites_beside.filter_map((label, count) => {
    if count > sites.size.isqrt() { (try plain_planes[label]).project(middle) } else { none }
  })

  feet.all(foot => (foot - middle).length() > fit.width)
    and feet.any(foot => (foot - feet[0]).length() > tolerance.distance / 2.0)
}

// Drops the wide links that would cross a gap between two plain faces that face the same way.
// Otherwise one rough spot on the rim of either would join them. The same goes for a gap between a
// lone line and a plain face of scan lines, which line links would have crossed if it were narrow.
pub fn keep_gaps(cloud: Cloud, faces: Regions, edit neighborhoods: [WideNeighbors]) {
  face_of = nearest_faces(cloud, faces)
  var joined = UnionFind.new()
  for site, face in face_of {
    if faces.labels[site] is not none { continue }
    own = face else continue
    for other in cloud.linked_to(site) {
      if face_of[other] is some(theirs) and theirs != own and faces.face_the_same_way(own, theirs) {
        _ = joined.union(own, theirs)
      }
    }
  }

  for edit each in neighborhoods {
    own = face_of[each.anchor] else {
      // Any site on a line that has no line links is without a surface.
      if cloud.linked_to(each.anchor).any(other => cloud.surfaces[other] is none) {
        each.others.retain(other => face_of[other] is none or not is_by_scan_line(cloud, other))
      }

      continue
    }

    each.others.retain(other => {
      theirs = face_of[other] else return true
      joined.find(theirs) == joined.find(own) or not faces.face_the_same_way(own, theirs)
    })
  }
}

// This goes by a site's links, since the last one on a line has no run.
fn is_by_scan_line(cloud: Cloud, site: Site) -> Bool {
  cloud.linked_to(site).any(other => cloud.is_on_line[other])
}

// Returns the face that's the fewest links from each site, if any can be reached.
fn nearest_faces(cloud: Cloud, faces: Regions) -> List<Label?> {
  var face_of = copy faces.labels, queue = Deque<Site>()
  for site, label in faces.labels {
    if label is not none { continue }
    other =
      cloud.linked_to(site).first_where(other => faces.labels[other] is not none) else continue
    face_of[site] = faces.labels[other]
    queue.push_back(Site(site))
  }

  while queue.pop_front() is some(site) {
    for other in cloud.linked_to(site) {
      if face_of[other] is none {
        face_of[other] = face_of[site]
        queue.push_back(other)
      }
    }
  }

  face_of
}

// Whether a region is as narrow as the noise, and its sites have given up their own surfaces. A
// dense spot or line is like that until it joins the face around it, and its plane means nothing.
pub fn is_ribbon(cloud: Cloud, tolerance: Tolerance, sites: [Site], fit: Fit) -> Bool {
  fit.width <= max_ribbon_width * tolerance.distance
    and 2 * sites.count(site => cloud.surfaces[site] is none) > sites.size
}
