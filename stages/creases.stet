// Finds the lines where patches meet.

import parallel
import ../geometry/planes { Line, Point }
import ./clouds { Cloud, Site }
import ./openings { Opening, Rims }
import ./regions { Contact, Regions }

// Noise blurs a shallow crease sideways, by the tolerance over the sine of its angle. That's capped
// at this many tolerances, or two nearly parallel planes would get a crease far from both patches.
const max_blur_in_tolerances = 10.0

// A stretch of the line where two patches' planes cross, along which the patches touch.
pub data Crease {
  // Indexes into the patches, with the lower one first.
  patches: (Int, Int),

  // From start to end is the direction of the first patch's normal crossed with the second's.
  start: Point,
  end: Point,
}

// A link across a crease. `first` and `second` say how far along the line its two sites are.
// `length` says how far the patches could overlap by it, if they only touched at a corner.
data Crossing { sites: (Site, Site), first: F64, second: F64, length: F64 }

// Returns the creases in order of their patches, and then along their line.
pub fn find_creases(
  cloud: Cloud,
  regions: Regions,
  rims: Rims,
  distance_tolerance: F64,
) -> List<Crease> {
  var contacts = regions.contacts(cloud)
  contacts.sort_by(contact => contact.labels)
  by_pair = contacts.chunks_by(contact => contact.labels).list()
  creases = parallel.map(by_pair, shared => {
    creases_of_pair(cloud, regions, rims, shared, distance_tolerance)
  })

  creases.flatten()
}

// `shared` has all of the links between two patches.
fn creases_of_pair(
  cloud: Cloud,
  regions: Regions,
  rims: Rims,
  shared: [Contact],
  distance_tolerance: F64,
) -> List<Crease> {
  (a, b) = shared[0].labels
  (first, second) = (regions.planes[a], regions.planes[b])
  line = planes.intersection(first, second, near: cloud.positions[shared[0].sites.0]) else return []
  sine = first.normal.cross(second.normal).length()
  blur = distance_tolerance * min(1.0 / sine, max_blur_in_tolerances)
  crossings = shared.filter_map(contact => crossing(cloud, rims, contact, line, blur))
  longest = crossings.max_by(each => each.length)?.length else return []
  gaps = rims.openings(cloud, a, crossings.map(each => each.sites.0), line, blur)
    + rims.openings(cloud, b, crossings.map(each => each.sites.1), line, blur)
  stretches(overlap(crossings), gaps, longest).map(((from, to)) => {
    Crease { patches: (Int(a), Int(b)), start: line.at(from), end: line.at(to) }
  })
}

// Returns none if the link is away from the line, as it is between the two levels of a low step.
fn crossing(cloud: Cloud, rims: Rims, contact: Contact, line: Line, blur: F64) -> Crossing? {
  (a, b) = (cloud.positions[contact.sites.0], cloud.positions[contact.sites.1])
  length = (b - a).length()
  if not line.distance_to(a.mix(b, 0.5)) <= length + blur { return none }

  (first, second) = (line.position_of(a), line.position_of(b))
  if contact.kind is not :line {
    return Crossing { sites: contact.sites, first, second, length }
  }

  // A floor's last scan line can be linked to the top of a doorway, far above the wall's own rim.
  (one, other) = contact.sites
  if line.distance_to(a) > rims.depth_at(one) + blur
      or line.distance_to(b) > rims.depth_at(other) + blur {
    return none
  }

  // The whole link may be longer than the edge, as it is at the far end of a corridor.
  stride = max(rims.stride_at(one), rims.stride_at(other))
  Crossing { sites: contact.sites, first, second, length: max((second - first).abs(), stride) }
}

// Returns what's left of a range without the openings. Patches that only touch at a corner overlap
// by less than a link, if at all, so a stretch has to be longer than that. Beside an opening it can
// go by the links there, since the longest across the line may be in a sparse part far away.
fn stretches(whole: (F64, F64), take gaps: List<Opening>, longest: F64) -> List<(F64, F64)> {
  (start, end) = whole
  gaps.retain(gap => gap.to > start and gap.from < end)
  gaps.sort_by(gap => gap.from)

  var found = List<(F64, F64)>(), from = start, link = longest
  for gap in gaps {
    if gap.from - from > min(link, gap.stride) { found.push((from, gap.from)) }

    // Where both patches have an opening, this one may end inside the last.
    if gap.to > from { (from, link) = (gap.to, min(longest, gap.stride)) }
  }

  if end - from > link { found.push((from, end)) }
  found
}

// Returns the range over which both patches are linked across the line.
fn overlap(crossings: [Crossing]) -> (F64, F64) {
  first = openings.range_of(crossings.map(each => each.first))
  second = openings.range_of(crossings.map(each => each.second))
  (max(first.0, second.0), min(first.1, second.1))
}
