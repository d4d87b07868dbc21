// Finds the lines where patches meet.

import ../geometry/planes { Line, Point }
import ./clouds { Cloud }
import ./regions { Contact, Label, Regions }
import ./settling { Flat }

// Noise blurs a shallow crease sideways, by the tolerance over the sine of its angle. That's capped
// at this many tolerances, or two nearly parallel planes would get a crease far from both patches.
const max_blur_in_tolerances = 10.0

// A crease is broken where the patches have no contact for this many times their longest link.
const min_break_in_links = 3.0

// A stretch of the line where two patches' planes cross, along which the patches touch.
pub data Crease {
  // Indexes into the patches, with the lower one first.
  patches: (Int, Int),

  // From start to end is the direction of the first patch's normal crossed with the second's.
  start: Point,
  end: Point,
}

// A link across a crease. `first` and `second` say how far along the line its two sites are.
data Crossing { first: F64, second: F64, length: F64 }

// Returns the creases in order of their patches, and then along their line.
pub fn find_creases(cloud: Cloud, flats: [Flat], distance_tolerance: F64) -> List<Crease> {
  var regions = Regions {
    labels: List<Label?>.filled(cloud.size(), none),
    planes: flats.map(flat => flat.plane),
  }

  for label, flat in flats {
    for member in flat.members { regions.labels[cloud.site_of[member]] = Label(label) }
  }

  var contacts = regions.contacts(cloud), creases = List<Crease>()
  contacts.sort_by(contact => contact.labels)
  for shared in contacts.chunks_by(contact => contact.labels) {
    (a, b) = shared[0].labels
    (first, second) = (regions.planes[a], regions.planes[b])
    line =
      planes.intersection(first, second, near: cloud.positions[shared[0].sites.0]) else continue
    sine = first.normal.cross(second.normal).length()
    blur = distance_tolerance * min(1.0 / sine, max_blur_in_tolerances)
    for (from, to) in stretches(
      shared.filter_map(contact => crossing(cloud, contact, line, blur))
    ) {
      creases.push(Crease { patches: (Int(a), Int(b)), start: line.at(from), end: line.at(to) })
    }
  }

  creases
}

// Returns none if the link is away from the line, as it is between the two levels of a low step.
fn crossing(cloud: Cloud, contact: Contact, line: Line, blur: F64) -> Crossing? {
  (a, b) = (cloud.positions[contact.sites.0], cloud.positions[contact.sites.1])
  length = (b - a).length()
  if not line.distance_to(a.mix(b, 0.5)) <= length + blur { return none }
  Crossing { first: line.position_of(a), second: line.position_of(b), length }
}

// Returns the ranges of the line that have both patches beside them.
fn stretches(take crossings: List<Crossing>) -> List<(F64, F64)> {
  longest = crossings.max_by(each => each.length)?.length else return []
  crossings.sort_by(each => each.first)

  var found = List<(F64, F64)>(), start = 0
  for end in 1..=crossings.size {
    is_break = end == crossings.size
      or crossings[end].first - crossings[end - 1].first > min_break_in_links * longest
    if not is_break { continue }

    // Patches that only touch at a corner overlap by less than a link, if at all.
    (from, to) = overlap(crossings[start..end])
    if to - from > longest { found.push((from, to)) }
    start = end
  }

  found
}

// Returns the range that both patches cover. The crossings are in order of `first`.
fn overlap(run: [Crossing]) -> (F64, F64) {
  var low = run[0].second, high = run[0].second
  for each in run {
    (low, high) = (min(low, each.second), max(high, each.second))
  }

  (max(low, run[0].first), min(high, run[run.size - 1].first))
}
