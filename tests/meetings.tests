// Checks that creases are where patches meet, and nowhere else, as README.md defines that. This
// takes the cloud's links as given, and shares none of the package's geometry.

import ../flatpatches { Options, Patch, Point, Segmentation }
import ../stages/clouds { Cloud, Site }

// A case that's within this of a limit may go either way.
const rounding = 1e-6

// The line where two patches' planes cross, and how far noise may blur it.
data Seam { a: Patch, b: Patch, direction: Point, sine: F64, blur: F64 }

fn Seam.along(self, point: Point) -> F64 { point.dot(@direction) }

fn Seam.distance_to(self, point: Point) -> F64 {
  (@b.plane.normal * height(@a, point) - @a.plane.normal * height(@b, point)).length() / @sine
}

fn height(patch: Patch, point: Point) -> F64 {
  (point - patch.plane.origin).dot(patch.plane.normal)
}

// A link between two patches, from one of its ends. `at` says how far along the line that end is,
// and `excess` how much too far the link is from the line to count as a meeting.
data Touch { site: Site, at: F64, length: F64, excess: F64 }

// A member that may be on a rim. `linked` says how far along the line its line links lead, and
// how far it spans a gap by itself.
data Mark { at: F64, stride: F64, linked: List<F64>, is_sure: Bool }

// Whether the member or one of its line links spans a gap.
fn Mark.spans(self, from: F64, to: F64) -> Bool {
  @linked.any(end => min(@at, end) <= from and to <= max(@at, end))
}

// A gap that may be an opening.
data Gap { from: F64, to: F64, stride: F64, is_sure: Bool }

// A crease's ends, measured along the line.
data Span { from: F64, to: F64 }

pub fn expect_creases_at_meetings(found: Segmentation, cloud: Cloud, options: Options) {
  members = found.patches.map(patch => members_of(patch, cloud, options))
  for j, b in found.patches {
    for i, a in found.patches[..j] {
      creases = found.creases.filter(crease => crease.patches == (i, j))
      across = a.plane.normal.cross(b.plane.normal)
      sine = across.length()
      if sine < 2.0 * rounding and creases.is_empty() { continue }

      blur = options.distance_tolerance * min(1.0 / sine, 10.0)
      seam = Seam { a, b, direction: across / sine, sine, blur }
      spans =
        creases.map(crease => Span { from: seam.along(crease.start), to: seam.along(crease.end) })
      sides = [(i, j), (j, i)].map(
        ((own, other)) => touches_from(members[own], members[other], seam, cloud)
      )
      gaps = gaps_in(rim_of(members[i], sides[0], seam, cloud, options))
        + gaps_in(rim_of(members[j], sides[1], seam, cloud, options))

      for next in 1..spans.size { expect spans[next - 1].to < spans[next].from }
      for span in spans { expect_met(span, sides, gaps) }
      expect_none_missing(spans, sides, gaps)
    }
  }
}

// A patch's sites, with the reach and the stride of each, and those that are strays.
data Members { reaches: Map<Site, (F64, F64)>, strays: Set<Site> }

fn members_of(patch: Patch, cloud: Cloud, options: Options) -> Members {
  own = Set.of(patch.members.map(member => cloud.site_of[member]))
  groups = own.keys().filter_map(site => strays_from(site, own, cloud))
  strays = Set.of(groups.flatten())
  var reaches = Map.of(own.keys(), site => {
    (site, if strays.has(site) { (0.0, 0.0) } else { reach_of(site, own, strays, cloud, options) })
  })

  for group in groups {
    for other in group.flat_map(site => copy cloud.linked_to(site)) {
      if not own.has(other) or strays.has(other) { continue }
      for site in group {
        reaches[site] =
          (max(reaches[site].0, reaches[other].0), max(reaches[site].1, reaches[other].1))
      }
    }
  }

  Members { reaches, strays }
}

fn strays_from(start: Site, own: Set<Site>, cloud: Cloud) -> List<Site>? {
  if cloud.is_crowded[start] and cloud.has_wide_links(start) { return none }
  densest = try ([start] + cloud.linked_to(start).filter(other => own.has(other))).min_by(
    site => cloud.spacings[site]
  )
  around =
    cloud.narrow_links_from(densest).map(site => cloud.spacings[site]).sorted_by(each => each)
  limit = 2.25 * (try around.get(around.size / 2))
  if cloud.spacings[start] <= limit { return none }

  var group: List<Site> = [start]
  for _ in 0..12 {
    linked = group.flat_map(site => copy cloud.linked_to(site))
    group =
      Set.of(group + linked.filter(site => own.has(site) and cloud.spacings[site] > limit)).keys()
    if group.size > 12 { return none }
  }

  group
}

// Returns the links that may count as a meeting.
fn touches_from(own: Members, other: Members, seam: Seam, cloud: Cloud) -> List<Touch> {
  var touches = List<Touch>()
  for site in own.reaches.keys() {
    for place, far in cloud.linked_to(site) {
      if not other.reaches.has(far) { continue }
      (one, two) = (cloud.positions[site], cloud.positions[far])
      var length = (two - one).length()
      var excess = seam.distance_to((one + two) / 2.0) - length
      if cloud.kind_of_link(site, place) is :line {
        length = (seam.along(two) - seam.along(one)).abs()
        for (end, (reach, stride)) in [(one, own.reaches[site]), (two, other.reaches[far])] {
          (excess, length) =
            (max(excess, seam.distance_to(end) - 1.25 * reach), max(length, stride))
        }
      }

      touches.push(Touch { site, at: seam.along(one), length, excess: excess - seam.blur })
    }
  }

  touches.filter(touch => touch.excess <= rounding)
}

// Returns an ordinary member's reach and its stride. `own` has its patch's sites.
fn reach_of(
  site: Site,
  own: Set<Site>,
  strays: Set<Site>,
  cloud: Cloud,
  options: Options,
) -> (F64, F64) {
  scale = (16.0 / F64(min(options.neighbor_count, 16))).sqrt()
  var reach = 0.0, stride = 0.0
  for place, other in cloud.linked_to(site) {
    kind = cloud.kind_of_link(site, place)
    if not own.has(other) or strays.has(other) or kind is :line { continue }
    length = (cloud.positions[other] - cloud.positions[site]).length()
    excess = if kind is :wide { 3.0 * options.distance_tolerance } else { 0.0 }
    (reach, stride) = (max(reach, length * scale), max(stride, length * scale - excess))
  }

  if not cloud.is_on_line[site] { return (reach, stride) }

  beside = cloud.narrow_links_from(site).filter(other => own.has(other) and cloud.is_on_line[other])
  across = line_reach(site, own, cloud)
    else beside.filter_map(other => line_reach(other, own, cloud)).max()
  (max(reach, across else 0.0), stride)
}

fn line_reach(site: Site, own: Set<Site>, cloud: Cloud) -> F64? {
  flanks = flanks_of(site, own, cloud)
  shortest = try flanks.first()
  other = flanks.first_where(each => each.1.dot(shortest.1) < 0.0) else shortest
  (end, way) = if other.1.length() > 2.1 * shortest.1.length() { other } else { shortest }
  next = flanks_of(end, own, cloud).first_where(each => each.1.dot(way) > 0.0)
  max(1.8 * way.length(), 0.8 * (way.length() + (next.map(each => each.1.length()) else 0.0)))
}

// Returns the members that one has line links to, and the way to each, shortest first.
fn flanks_of(site: Site, own: Set<Site>, cloud: Cloud) -> List<(Site, Point)> {
  cloud.across_lines_from(site)
    .filter(other => own.has(other))
    .map(other => (other, cloud.positions[other] - cloud.positions[site]))
    .sorted_by(each => each.1.length())
}

fn sure(touches: [Touch]) -> List<Touch> { touches.filter(touch => touch.excess < -rounding) }

fn longest(touches: [Touch]) -> F64 { touches.max_by(touch => touch.length)?.length else 0.0 }

fn rim_of(
  members: Members,
  touches: [Touch],
  seam: Seam,
  cloud: Cloud,
  options: Options,
) -> List<Mark> {
  Members { reaches, strays } = members
  sure_touches = sure(touches)
  marks = reaches.keys().filter(site => not strays.has(site)).filter_map(site => {
    (reach, stride) = reaches[site]
    flanks = cloud.across_lines_from(site).filter(other => reaches.has(other))

    // The first answer is whether it may be on the rim, and the second whether it surely is.
    answers = [(touches, rounding), (sure_touches[..], -rounding)].map(((known, slack)) => {
      stands_in = flanks.any(other => {
        (point, theirs) = (cloud.positions[other], reaches[other].0)
        is_along(other, point, theirs, known, seam, slack)
          and not is_off_the_line(point, theirs, seam, -slack)
      })

      is_off_the_line(cloud.positions[site], reach, seam, slack)
        and (stands_in or is_along(site, cloud.positions[site], reach, known, seam, slack))
    })

    if not answers[0] { return none }
    linked = flanks
      .filter(other => is_off_the_line(cloud.positions[other], reaches[other].0, seam, 0.0))
      .map(other => seam.along(cloud.positions[other]))
    (at, near) = (seam.along(cloud.positions[site]), min(stride, 3.0 * options.distance_tolerance))
    some(Mark { at, stride, linked: linked + [at - near, at + near], is_sure: answers[1] })
  })

  marks.sorted_by(mark => mark.at)
}

fn is_off_the_line(point: Point, reach: F64, seam: Seam, slack: F64) -> Bool {
  seam.distance_to(point) + slack > min(seam.blur, reach / 4.0)
}

fn is_along(
  site: Site,
  point: Point,
  reach: F64,
  touches: [Touch],
  seam: Seam,
  slack: F64,
) -> Bool {
  (at, distance) = (seam.along(point), seam.distance_to(point))
  is_between =
    touches.any(touch => touch.at <= at + slack) and touches.any(touch => touch.at >= at - slack)
  touches.any(touch => touch.site == site) or (is_between and distance <= 1.25 * reach + slack)
}

// Rounding decides which of a column of members is last, so this tries every pair that could be
// next to each other. A gap is sure if it's an opening whichever those are.
fn gaps_in(rim: [Mark]) -> List<Gap> {
  var gaps = List<Gap>()
  for i, start in rim {
    for end in rim[i + 1..] {
      between = rim.filter(mark => start.at + rounding < mark.at < end.at - rounding)
      if between.any(mark => mark.is_sure) { break }
      (width, stride) = (end.at - start.at, max(start.stride, end.stride))
      if width <= 2.5 * stride - rounding { continue }
      if rim.any(mark => mark.is_sure and mark.spans(start.at - rounding, end.at + rounding)) {
        continue
      }

      level = rim.filter(mark => start.at - rounding <= mark.at <= end.at + rounding)
      is_sure = start.is_sure
        and end.is_sure
        and between.is_empty()
        and level.all(mark => width > 2.5 * mark.stride + rounding)
        and not rim.any(mark => mark.spans(start.at + rounding, end.at - rounding))
      gaps.push(Gap { from: start.at, to: end.at, stride, is_sure })
    }
  }

  gaps
}

fn expect_met(span: Span, sides: [List<Touch>], gaps: [Gap]) {
  // Each end is at an opening, or is level with a member that touches the other patch.
  before = gaps.filter(gap => gap.to.is_near(span.from, rounding))
  after = gaps.filter(gap => gap.from.is_near(span.to, rounding))
  for (end, beside) in [(span.from, before), (span.to, after)] {
    expect not beside.is_empty() or sides.flatten().any(touch => touch.at.is_near(end, rounding))
  }

  // Neither patch stops short.
  for touches in sides {
    expect touches.any(touch => touch.at <= span.from + rounding)
      and touches.any(touch => touch.at >= span.to - rounding)
  }

  // It's more than a corner, and it crosses no opening.
  length = span.to - span.from + rounding
  expect length > longest(sure(sides[0])) or (before + after).any(gap => length > gap.stride)
  for gap in gaps.filter(gap => gap.is_sure) {
    expect gap.to <= span.from + rounding or span.to - rounding <= gap.from
  }
}

// Wherever the patches touch in two places, one crease has to cover each stretch between those that
// has no opening and is over a link long.
fn expect_none_missing(spans: [Span], sides: [List<Touch>], gaps: [Gap]) {
  var first = -F64.infinity(), last = F64.infinity()
  for touches in sides {
    places = sure(touches).map(touch => touch.at).sorted_by(at => at)
    if places.is_empty() { return }
    (first, last) = (max(first, places[0]), min(last, places[places.size - 1]))
  }

  for from in [first] + gaps.map(gap => gap.to).filter(at => at > first) {
    var to = last
    for gap in gaps.filter(gap => gap.to > from) { to = min(to, gap.from) }
    if to - from > longest(sides[0]) + rounding {
      expect spans.any(span => span.from <= from + rounding and to - rounding <= span.to)
    }
  }
}
