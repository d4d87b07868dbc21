// Turns regions into patches that keep the rules. Whatever the earlier stages propose, the rules
// are enforced here, on the caller's own points.

import ../geometry/fitting { Fit, Moments }
import ../geometry/planes { Plane, Point }
import ./clouds { Cloud, Site }
import ./regions { Label, Regions, is_flat_when_thinned }

// Noise puts some members at the very edge of the tolerance, so snapping a plane loses a few. It
// may lose this share of a patch, or this many if that's more, since chance counts for more in a
// small one.
const max_lost_share = 0.02
const few_members = 3.0

// Members and leftovers are indexes into the caller's points. `settle` returns them in ascending
// order, and the largest flat first.
pub data Flat { plane: Plane, members: List<Int> }
pub data Settled { flats: List<Flat>, leftovers: List<Int> }

// Turns regions into flats, and then snaps those that can be made level or upright.
pub fn settle(
  points: [Point],
  cloud: Cloud,
  regions: Regions,
  distance: F64,
  min_size: Int,
  snap_degrees: F64 = 0.0,
) -> Settled {
  claim every index: Int {
    result.flats.sum(flat => times(flat.members, index)) + times(result.leftovers, index)
      == Int(0 <= index < points.size)
  }

  claim every flat in result.flats { is_sound(flat, points, distance, min_size) }
  claim every flat in result.flats { is_one_piece(cloud, flat.members) }
  claim every flat in result.flats { is_fitted(flat.plane, flat.members, points, snap_degrees) }

  var groups = points_by_region(points.size, cloud, regions)
  var leftovers = groups.pop() else panic("the last group has the points that are in no region")
  var splitter = Splitter(cloud)
  fitted = trimmed(points, cloud, groups, distance, min_size, snap_degrees: 0.0, edit splitter)
  leftovers.extend(fitted.leftovers)

  var flats = List<Flat>()
  for at, flat in fitted.flats {
    invariant every index: Int {
      fitted.flats[at..].sum(each => times(each.members, index))
          + flats.sum(each => times(each.members, index))
          + times(leftovers, index)
        == Int(0 <= index < points.size)
    }

    (kept, lost) = snapped(points, cloud, flat, distance, min_size, snap_degrees, edit splitter)
    flats.push(kept)
    leftovers.extend(lost)
  }

  flats.sort_by(flat => (-flat.members.size, flat.members[0]))
  leftovers.sort()
  Settled { flats, leftovers }
}

// Returns a flat with its plane snapped, and the members that it loses by that. It stays as it is
// if it would fall apart, get too small, or lose more than a little noise.
fn snapped(
  points: [Point],
  cloud: Cloud,
  flat: Flat,
  distance: F64,
  min_size: Int,
  snap_degrees: F64,
  edit splitter: Splitter,
) -> (Flat, List<Int>) {
  claim every index: Int {
    times(result.0.members, index) + times(result.1, index) == times(flat.members, index)
  }

  claim if is_sound(flat, points, distance, min_size) {
    is_sound(result.0, points, distance, min_size)
  }

  claim if is_one_piece(cloud, flat.members) { is_one_piece(cloud, result.0.members) }
  claim if is_fitted(flat.plane, flat.members, points, 0.0) {
    is_fitted(result.0.plane, result.0.members, points, snap_degrees)
  }

  plane = flat.plane.snapped(snap_degrees)
  if plane == flat.plane
      or flat.members.all(member => plane.distance_to(points[member]) <= distance) {
    return (Flat { ..flat, plane }, [])
  }

  Settled { flats, leftovers: lost } =
    trimmed(points, cloud, [flat.members], distance, min_size, snap_degrees, edit splitter)
  [rest] = flats else return (flat, [])

  // A member is only lost to its noise if the fitted plane is still within the tolerance there.
  // Counting wouldn't show that a whole end had gone, where that's measured sparsely.
  is_noise = F64(lost.size) <= max(max_lost_share * F64(flat.members.size), few_members)
    and lost.all(member => rest.plane.distance_to(flat.plane.project(points[member])) <= distance)
  if is_noise { (rest, lost) } else { (flat, []) }
}

// Trims and splits each group until it's one piece and all near its own plane, or is too small.
// Dropping a point moves the plane and may cut a link, so whatever changes is examined again.
fn trimmed(
  points: [Point],
  cloud: Cloud,
  take groups: List<List<Int>>,
  distance: F64,
  min_size: Int,
  snap_degrees: F64,
  edit splitter: Splitter,
) -> Settled {
  claim every index: Int {
    result.flats.sum(flat => times(flat.members, index)) + times(result.leftovers, index)
      == (old groups).sum(group => times(group, index))
  }

  claim every flat in result.flats { is_sound(flat, points, distance, min_size) }
  claim every flat in result.flats { is_one_piece(cloud, flat.members) }
  claim every flat in result.flats { is_fitted(flat.plane, flat.members, points, snap_degrees) }

  var flats = List<Flat>(), leftovers = List<Int>()
  while groups.pop() is some(members) {
    invariant every index: Int {
      groups.sum(group => times(group, index))
          + flats.sum(flat => times(flat.members, index))
          + times(leftovers, index)
        == (old groups).sum(group => times(group, index))
    }

    invariant every flat in flats { is_sound(flat, points, distance, min_size) }
    invariant every flat in flats { is_one_piece(cloud, flat.members) }
    invariant every flat in flats { is_fitted(flat.plane, flat.members, points, snap_degrees) }

    fit = fit_of(points, members)
    plane = if members.size >= min_size
        and fit is some(found)
        and is_sheet(cloud, members, found, distance) {
      found.plane.snapped(snap_degrees)
    } else {
      leftovers.extend(members)
      continue
    }

    if not members.all(member => plane.distance_to(points[member]) <= distance) {
      sides = grouped(members, 2, member => Int(plane.distance_to(points[member]) <= distance))
      leftovers.extend(sides[0])
      groups.push(sides[1])
      continue
    }

    pieces = splitter.pieces(cloud, members)
    if pieces.size > 1 { groups.append(pieces) } else { flats.push(Flat { plane, members }) }
  }

  Settled { flats, leftovers }
}

// Returns a region for each flat, for the stages that work on sites.
pub fn regions_of(cloud: Cloud, flats: [Flat]) -> Regions {
  var labels = List<Label?>.filled(cloud.size(), none)
  for label, flat in flats {
    for member in flat.members { labels[cloud.site_of[member]] = Label(label) }
  }

  Regions { labels, planes: flats.map(flat => flat.plane) }
}

fn fit_of(points: [Point], members: [Int]) -> Fit? {
  Moments.of(members, member => points[member]).fit()
}

fn is_sheet(cloud: Cloud, members: [Int], fit: Fit, distance: F64) -> Bool {
  fit.is_flat()
    or is_flat_when_thinned(
      cloud,
      members.map(member => cloud.site_of[member]),
      fit.plane,
      distance,
    )
}

pub spec fn times(indexes: [Int], index: Int) -> Int { indexes.count(each => each == index) }

pub spec fn is_sound(flat: Flat, points: [Point], distance: F64, min_size: Int) -> Bool {
  planes.is_unit(flat.plane.normal)
    and flat.members.size >= min_size
    and every member in flat.members {
      0 <= member < points.size and flat.plane.distance_to(points[member]) <= distance
    }
}

// Whether a plane is the fit of just these members, as it is or snapped once.
pub spec fn is_fitted(plane: Plane, members: [Int], points: [Point], snap_degrees: F64) -> Bool {
  if fit_of(points, members) returns found {
    found is some(fit)
      and (identical(plane, fit.plane)
        or (snap_degrees != 0.0 and identical(plane, fit.plane.snapped(snap_degrees))))
  }
}

// Whether there's no way to part some points in two without cutting a link between them.
pub spec fn is_one_piece(cloud: Cloud, members: [Int]) -> Bool {
  opaque

  sites = sites_of(cloud, members)
  every side: Set<Site> {
    if cuts_no_link(cloud, sites, side) {
      every site in sites { side.has(site) == side.has(sites[0]) }
    }
  }
}

spec fn sites_of(cloud: Cloud, members: [Int]) -> [Site] {
  members.map(member => cloud.site_of.get(member) else 0)
}

// Whether each link between two of the sites has both of its ends on one side, or neither.
spec fn cuts_no_link(cloud: Cloud, sites: [Site], side: Set<Site>) -> Bool {
  every a in sites {
    every b in sites {
      if cloud.has_link(a, b) { side.has(a) == side.has(b) }
    }
  }
}

// Returns the points of each region, and then those that are in none.
fn points_by_region(point_count: Size, cloud: Cloud, regions: Regions) -> List<List<Int>> {
  claim every index: Int {
    result.sum(group => times(group, index)) == Int(0 <= index < point_count)
  }

  last = regions.planes.size
  grouped(List.filled_by(point_count, index => index), last + 1, index => {
    if regions.labels[cloud.site_of[index]] is some(label) { Int(label) } else { last }
  })
}

// Deals indexes into groups, keeping their order.
fn grouped(indexes: [Int], group_count: Size, group_of: fn(Int) -> Int) -> List<List<Int>> {
  claim result.size == group_count
  claim every index: Int {
    result.sum(group => times(group, index)) == times(indexes, index)
  }

  var groups = List.filled(group_count, List<Int>())
  for at, dealt in indexes {
    invariant every index: Int {
      groups.sum(group => times(group, index)) == times(indexes[..at], index)
    }

    groups[group_of(dealt)].push(dealt)
  }

  groups
}

// Scratch space for each site, so that a split costs only as much as the points that it's given.
type Splitter { is_waiting: List<Bool>, piece_of: List<u32> }
  // Otherwise a flood could pass through a site of an earlier call.
  claim only_these_wait([], @is_waiting)

fn Splitter.new(cloud: Cloud) -> Splitter {
  Splitter {
    is_waiting: List.filled(cloud.size(), false),
    piece_of: List.filled(cloud.size(), u32(0)),
  }
}

// Splits points into the pieces that their links hold together (the connected components).
fn Splitter.pieces(edit self, cloud: Cloud, members: [Int]) -> List<List<Int>> {
  claim every index: Int {
    result.sum(group => times(group, index)) == times(members, index)
  }

  claim if result.size <= 1 { is_one_piece(cloud, members) }

  sites = members.map(member => cloud.site_of[member])
  prove sites == sites_of(cloud, members)
  for at, site in sites {
    invariant every other in sites[..at] { waits(other, @is_waiting) }

    @is_waiting[site] = true
  }

  var count: u32 = 0
  for at, site in sites {
    // Only members wait, so no flood passes through a point of some other patch.
    invariant only_these_wait(sites, @is_waiting)
    invariant every other in sites[..at] { not waits(other, @is_waiting) }
    invariant if count == 0 {
      at == 0 and every other in sites { waits(other, @is_waiting) }
    }

    // Until a second flood is needed, all that's been reached is linked to the first member.
    invariant count != 1 or are_reached_from(sites[0], cloud, sites, @is_waiting)

    if @is_waiting[site] {
      flood(cloud, sites, site, count, edit @is_waiting, edit @piece_of)
      count += 1
    }
  }

  grouped(members, count, member => @piece_of[cloud.site_of[member]])
}

// Gives a piece's number to all the waiting sites that links lead to from `start`.
fn flood(
  cloud: Cloud,
  sites: [Site],
  start: Site,
  piece: u32,
  edit is_waiting: [Bool],
  edit piece_of: [u32],
) {
  proved require sites.has(start) and only_these_wait(sites, is_waiting)

  spec is_first = every site in sites { waits(site, old is_waiting) }

  claim not is_waiting[start]
  claim every site in 0..is_waiting.size { (old is_waiting)[site] or not is_waiting[site] }
  claim if is_first { are_reached_from(start, cloud, sites, is_waiting) }

  var reached: List<Site> = [start]
  is_waiting[start] = false
  while reached.pop() is some(site) {
    piece_of[site] = piece
    for other in cloud.linked_to(site) {
      invariant every each in reached { sites.has(each) }
      invariant every each in reached { not waits(each, is_waiting) }
      invariant if is_first { are_reached_from(start, cloud, sites, is_waiting) }

      if is_waiting[other] {
        prove waits(other, old is_waiting) and sites.has(other)
        is_waiting[other] = false
        reached.push(other)
      }
    }
  }
}

spec fn waits(site: Site, is_waiting: [Bool]) -> Bool {
  site < is_waiting.size and is_waiting[site]
}

spec fn only_these_wait(sites: [Site], is_waiting: [Bool]) -> Bool {
  every site: Site {
    if waits(site, is_waiting) { sites.has(site) }
  }
}

// Whether each of the sites that no longer waits can only be parted from `start` by cutting a link.
spec fn are_reached_from(start: Site, cloud: Cloud, sites: [Site], is_waiting: [Bool]) -> Bool {
  every side: Set<Site> {
    if cuts_no_link(cloud, sites, side) {
      every site in sites { waits(site, is_waiting) or side.has(site) == side.has(start) }
    }
  }
}
