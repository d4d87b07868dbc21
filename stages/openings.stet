// Finds the openings, such as doorways, where a patch doesn't come up to the line of a crease.
//
// A site's *reach* is its longest link within its own patch, which shows how finely the patch is
// measured there. A patch's *rim* is its sites along the line, and an opening is a gap in the rim.
// A gap in the links across the line wouldn't do, because two patches can go a long way without one
// where a scan line runs beside their edge.

import parallel
import ../geometry/planes { Line, Point }
import ./clouds { Cloud, Site }
import ./regions { Label, Regions }
import ./scan_lines
import ./strays

// The last scan line before an edge can be a whole reach from it, or a little more if the lines are
// spreading out.
const max_rim_depth_in_reaches = 1.25

// A rim then goes as deep as a line link could reach across the line.
const reach_in_line_links = scan_lines.max_link_in_spaces / max_rim_depth_in_reaches

// A site that's on the line fits both planes, so it may be a piece of a doorway's floor that went
// to the wall. It's left off the rim. But only this much is, since the tolerance may be very wide.
const max_on_line_in_reaches = 0.25

// If this were 2, points at random would now and then leave an opening by chance.
const min_opening_in_strides = 2.5

// A gap between groups of lines is over this many times the space inside one. That of one missing
// line isn't.
const least_gap_in_spaces = 2.1

// The limits above suit the links of this many neighbors. Fewer give shorter links, though the gaps
// between points stay as wide, so reaches are scaled up to match.
const usual_neighbor_count = 16.0

const block_size = 128
const blocks_in_a_district = 64

// A range of a line, and the longer stride of the two sites at its ends.
pub data Opening { from: F64, to: F64, stride: F64 }

// Where some sites are. None is near enough to be on a rim that's beyond the radius, and none has a
// longer reach than `reach`.
data Ball { center: Point, radius: F64, reach: F64 }

// Some sites that are close together, and some blocks that are.
data Block { sites: List<Site>, ball: Ball }
data District { blocks: List<Block>, ball: Ball }

// A gap beside a site is judged by `stride`, which is its reach without what thinning has added.
// It leaves out line links too, since a line shows an opening as finely as its own points do.
data Reach { whole: F64, stride: F64 }

const no_reach = Reach { whole: 0.0, stride: 0.0 }

fn Reach.or_longer(self, other: Reach) -> Reach {
  Reach { whole: max(@whole, other.whole), stride: max(@stride, other.stride) }
}

// Has each site's reach and each patch's districts. Those save searching a whole floor for each
// thing that stands on it.
pub type Rims {
  labels: [Label?],
  reaches: List<Reach>,
  districts: List<List<District>>,
  pool_width: F64,
  pub readonly is_stray: List<Bool>,
}

pub fn Rims.new(
  cloud: Cloud,
  regions: Regions,
  neighbor_count: Int,
  distance_tolerance: F64,
) -> Rims {
  scale = max(usual_neighbor_count / F64(neighbor_count), 1.0).sqrt()

  // Thinning lengthens a wide link by up to an anchor's radius at each end. That comes from the
  // tolerance, and says nothing about how finely the patch is measured.
  added = 2.0 * clouds.anchor_radius_in_tolerances * distance_tolerance

  groups = strays.groups_in(cloud, regions)
  var is_stray = List.filled(cloud.size(), false)
  for site in groups.flatten() { is_stray[site] = true }

  var reaches = parallel.filled_by(cloud.size(), site => {
    if regions.labels[site] is none or is_stray[site] { return no_reach }

    (narrow, wide) = longest_links(cloud, regions, is_stray, site)
    Reach {
      whole: max(scale * max(narrow, wide), reach_across_lines(cloud, regions, site)),
      stride: max(scale * narrow, scale * wide - added),
    }
  })

  // Strays go by the ordinary members that their group is linked to.
  for group in groups {
    var around = no_reach
    for other in group.flat_map(site => copy cloud.linked_to(site)) {
      if is_stray[other] or regions.labels[other] != regions.labels[group[0]] { continue }
      around = around.or_longer(reaches[other])
    }

    for site in group { reaches[site] = reaches[site].or_longer(around) }
  }

  // Sites are numbered in the order of a k-d tree, so consecutive ones are close together.
  districts = parallel.map(regions.members(), sites => {
    blocks = sites.chunks(block_size).map(chunk => block_of(cloud, reaches, chunk))
    blocks.chunks(blocks_in_a_district).map(chunk => {
      District { blocks: copy chunk, ball: ball_around(chunk.map(block => block.ball)) }
    })
  })

  Rims { labels: regions.labels, reaches, districts, pool_width: added, is_stray }
}

// Returns how far from a line a site may be, and still be on the rim along it.
pub fn Rims.depth_at(self, site: Site) -> F64 { max_rim_depth_in_reaches * @reaches[site].whole }

pub fn Rims.reach_at(self, site: Site) -> F64 { @reaches[site].whole }
pub fn Rims.stride_at(self, site: Site) -> F64 { @reaches[site].stride }

// Returns a patch's reach near a point, if it comes within some number of those of the point.
// That's the longest of the members that are within twice as many of their own. The leftovers that
// they're linked to show that the place isn't empty as well as they do, and a tip often has some.
pub fn Rims.reach_up_to(self, cloud: Cloud, patch: Label, point: Point, count: F64) -> F64? {
  beyond_rim = max(2.0 * count - max_rim_depth_in_reaches, 0.0)
  blocks = @blocks_where(patch, ball => {
    (ball.center - point).length() <= ball.radius + beyond_rim * ball.reach
  })

  var near = List<Site>(), reach = 0.0
  for block in blocks {
    for site in block {
      own = @reaches[site].whole
      if (cloud.positions[site] - point).length_squared() <= (2.0 * count * own).powi(2) {
        near.push(site)
        reach = max(reach, own)
      }
    }
  }

  limit = (count * reach).powi(2)
  comes_up = near.any(site => (cloud.positions[site] - point).length_squared() <= limit)
    or near.any(site => cloud.linked_to(site).any(other => {
      @labels[other] is none and (cloud.positions[other] - point).length_squared() <= limit
    }))

  if comes_up { reach } else { none }
}

// Returns a patch's openings along a line. `touching` has its sites that are linked across the
// line, and only the range that they cover is searched. A site within `blur` may be on the line.
pub fn Rims.openings(
  self,
  cloud: Cloud,
  patch: Label,
  touching: [Site],
  line: Line,
  blur: F64,
) -> List<Opening> {
  // The next scan line stands in for one that's on the line.
  sites = @sites_along(cloud, patch, touching, line).flat_map(site => {
    if @is_on(line, blur, cloud, site) { @flanks_off(line, blur, cloud, site) } else { [site] }
  })

  var rim = List<(F64, F64)>(), spans = List<(F64, F64)>()
  for site in sites {
    if @is_stray[site] { continue }
    at = line.position_of(cloud.positions[site])
    rim.push((at, @reaches[site].stride))

    // Readings that weren't told apart can be a lump with a tiny stride, among ordinary points.
    near = min(@reaches[site].stride, @pool_width)
    spans.push((at - near, at + near))
    for other in @flanks_off(line, blur, cloud, site) {
      spans.push(range_of([at, line.position_of(cloud.positions[other])]))
    }
  }

  rim.sort_by(each => each)
  spans.sort_by(span => -span.0)
  var found = List<Opening>(), spanned_to = -F64.infinity()
  for i in 1..rim.size {
    ((from, before), (to, after)) = (rim[i - 1], rim[i])

    // A gap that's spanned is only the space between two scan lines, or two lumps.
    while spans.last() is some((start, end)) and start <= from {
      spanned_to = max(spanned_to, end)
      _ = spans.pop()
    }

    stride = max(before, after)
    if to - from > min_opening_in_strides * stride and to > spanned_to {
      found.push(Opening { from, to, stride })
    }
  }

  found
}

fn Rims.is_on(self, line: Line, blur: F64, cloud: Cloud, site: Site) -> Bool {
  line.distance_to(cloud.positions[site])
    <= min(blur, max_on_line_in_reaches * @reaches[site].whole)
}

// Returns the sites of its own patch that a site has line links to, apart from any on the line.
fn Rims.flanks_off(self, line: Line, blur: F64, cloud: Cloud, site: Site) -> List<Site> {
  cloud.across_lines_from(site)
    .filter(other => @labels[other] == @labels[site] and not @is_on(line, blur, cloud, other))
}

// Returns the touching sites, and those among and between them that are near the line. Some may be
// listed more than once.
fn Rims.sites_along(self, cloud: Cloud, patch: Label, touching: [Site], line: Line) -> List<Site> {
  (low, high) = range_of(touching.map(site => line.position_of(cloud.positions[site])))
  var sites = Set.of(touching).keys()
  blocks = @blocks_where(patch, ball => {
    (ball.center - line.at(line.position_of(ball.center).clamp(low, high))).length() <= ball.radius
  })

  for block in blocks {
    sites += block.filter(site => {
      point = cloud.positions[site]
      low <= line.position_of(point) <= high and line.distance_to(point) <= @depth_at(site)
    })
  }

  sites
}

// Returns the sites of each block whose ball is wanted. Any ball around a wanted one has to be too.
fn Rims.blocks_where(self, patch: Label, is_wanted: fn(Ball) -> Bool) -> List<[Site]> {
  var found = List<[Site]>()
  for district in @districts[patch] {
    if not is_wanted(district.ball) { continue }
    for block in district.blocks {
      if is_wanted(block.ball) { found.push(block.sites) }
    }
  }

  found
}

// Returns the least and the greatest of some positions.
pub fn range_of(positions: [F64]) -> (F64, F64) {
  var low = positions[0], high = positions[0]
  for position in positions { (low, high) = (min(low, position), max(high, position)) }

  (low, high)
}

// Returns a site's longest close or surface link within its own patch, and its longest wide one.
// Links to strays don't count.
fn longest_links(cloud: Cloud, regions: Regions, is_stray: [Bool], site: Int) -> (F64, F64) {
  var narrow_squared = 0.0, wide_squared = 0.0
  for place, other in cloud.linked_to(site) {
    kind = cloud.kind_of_link(site, place)
    if regions.labels[other] != regions.labels[site] or kind is :line or is_stray[other] {
      continue
    }

    edit longest = if kind is :wide { wide_squared } else { narrow_squared }
    longest = max(longest, (cloud.positions[other] - cloud.positions[site]).length_squared())
  }

  (narrow_squared.sqrt(), wide_squared.sqrt())
}

// Returns a site's reach across its scan line, or 0. The last line of a group may only have flanks
// on the next face, and then it goes by the line beside it.
fn reach_across_lines(cloud: Cloud, regions: Regions, site: Int) -> F64 {
  if not cloud.is_on_line[site] { return 0.0 }
  if reach_by_flank(cloud, regions, site) is some(reach) { return reach }

  beside =
    cloud.narrow_links_from(site).filter(other => regions.labels[other] == regions.labels[site])
  beside.filter_map(other => reach_by_flank(cloud, regions, other)).max() else 0.0
}

// Where two scans' lines are mixed, the next could be as far off as the two spaces behind together.
fn reach_by_flank(cloud: Cloud, regions: Regions, site: Int) -> F64? {
  flank = try telling_flank(cloud, regions, site)
  way = cloud.positions[flank] - cloud.positions[site]
  next = nearest_flank(cloud, regions, flank, onward => onward.dot(way) > 0.0) else flank
  both = way.length() + (cloud.positions[next] - cloud.positions[flank]).length()
  max(reach_in_line_links * way.length(), both / max_rim_depth_in_reaches)
}

// Returns the flank that shows how far apart a site's lines are. That's the nearest in its own
// patch, since a longer link may skip a line, unless the site is on the outer side of a group.
pub fn telling_flank(cloud: Cloud, regions: Regions, site: Int) -> Site? {
  if not cloud.is_on_line[site] { return none }

  nearest = try nearest_flank(cloud, regions, site, _ => true)
  way = cloud.positions[nearest] - cloud.positions[site]
  opposite = nearest_flank(cloud, regions, site, other => other.dot(way) < 0.0) else return nearest
  gap = (cloud.positions[opposite] - cloud.positions[site]).length()
  if gap > least_gap_in_spaces * way.length() { opposite } else { nearest }
}

// Returns the end of a site's shortest line link within its own patch, of those that go some way.
fn nearest_flank(cloud: Cloud, regions: Regions, site: Int, is_wanted: fn(Point) -> Bool) -> Site? {
  var nearest: Site? = none, least = F64.infinity()
  for other in cloud.across_lines_from(site) {
    way = cloud.positions[other] - cloud.positions[site]
    if regions.labels[other] == regions.labels[site] and way.length() < least and is_wanted(way) {
      (nearest, least) = (other, way.length())
    }
  }

  nearest
}

fn block_of(cloud: Cloud, reaches: [Reach], sites: [Site]) -> Block {
  balls = sites.map(site => {
    reach = reaches[site].whole
    Ball { center: cloud.positions[site], radius: max_rim_depth_in_reaches * reach, reach }
  })

  Block { sites: copy sites, ball: ball_around(balls) }
}

fn ball_around(balls: [Ball]) -> Ball {
  var around = balls[balls.size / 2]
  for ball in balls {
    around.radius = max(around.radius, (ball.center - around.center).length() + ball.radius)
    around.reach = max(around.reach, ball.reach)
  }

  around
}
