// Checks that creases are where patches meet, and nowhere else. This takes the cloud's links as
// given, and shares none of the package's geometry.

import ../flatpatches { Options, Patch, Point, Segmentation }
import ../stages/clouds { Cloud }

// A case that's within this of a limit may go either way.
const rounding = 1e-6

// A link between two patches. `first` and `second` say how far its ends are along the line where
// their planes cross, and `excess` how much too far it is from that line to count as a meeting.
data Touch { first: F64, second: F64, length: F64, excess: F64 }

// A crease's ends, measured along the same line.
data Span { from: F64, to: F64 }

pub fn expect_creases_at_meetings(found: Segmentation, cloud: Cloud, options: Options) {
  for j, b in found.patches {
    for i, a in found.patches[..j] {
      creases = found.creases.filter(crease => crease.patches == (i, j))
      across = a.plane.normal.cross(b.plane.normal)
      if across.length() < 2.0 * rounding and creases.is_empty() { continue }

      direction = across / across.length()
      spans = creases.map(crease => Span {
        from: crease.start.dot(direction),
        to: crease.end.dot(direction),
      })

      touches = touches_between(a, b, cloud, options.distance_tolerance)
      for next in 1..spans.size { expect spans[next - 1].to < spans[next].from }
      for span in spans {
        expect_met(span, touches.filter(touch => touch.excess <= rounding))
      }

      expect_none_missing(spans, touches)
    }
  }
}

fn touches_between(a: Patch, b: Patch, cloud: Cloud, tolerance: F64) -> List<Touch> {
  across = a.plane.normal.cross(b.plane.normal)
  sine = across.length()
  theirs = Set.of(b.members.map(member => cloud.site_of[member]))
  Set.of(a.members.map(member => cloud.site_of[member])).keys().flat_map(site => {
    cloud.linked_to(site).filter(other => theirs.has(other)).map(other => {
      (one, two) = (cloud.positions[site], cloud.positions[other])
      middle = (one + two) / 2.0
      offset = b.plane.normal * height(a, middle) - a.plane.normal * height(b, middle)
      length = (two - one).length()
      excess = offset.length() / sine - length - tolerance * min(1.0 / sine, 10.0)
      Touch { first: one.dot(across) / sine, second: two.dot(across) / sine, length, excess }
    })
  })
}

fn height(patch: Patch, point: Point) -> F64 {
  (point - patch.plane.origin).dot(patch.plane.normal)
}

fn longest(touches: [Touch]) -> F64 { touches.max_by(touch => touch.length)?.length else 0.0 }

fn expect_met(span: Span, touches: [Touch]) {
  // Each end is level with a member that touches the other patch, and neither patch stops short.
  for end in [span.from, span.to] {
    expect touches.any(
      touch => touch.first.is_near(end, rounding) or touch.second.is_near(end, rounding)
    )
  }

  for places in [touches.map(touch => touch.first), touches.map(touch => touch.second)] {
    expect places.any(at => at <= span.from + rounding)
      and places.any(at => at >= span.to - rounding)
  }

  // It's more than a corner, and it spans no gap of over three links.
  expect span.to - span.from > longest(touches.filter(touch => touch.excess < -rounding)) - rounding
  places = touches.map(touch => touch.first).sorted_by(at => at)
  for i in 1..places.size {
    if places[i] > span.from + rounding and places[i - 1] < span.to - rounding {
      expect places[i] - places[i - 1] <= 3.0 * longest(touches) + rounding
    }
  }
}

// Wherever the patches touch in two places that are over a link apart, with no gap of over three
// links between those, one crease has to run from the first to the second.
fn expect_none_missing(spans: [Span], touches: [Touch]) {
  sure = touches.filter(touch => touch.excess < -rounding).sorted_by(touch => touch.first)
  least_length = longest(touches.filter(touch => touch.excess <= rounding)) + rounding
  widest_gap = 3.0 * longest(sure) - rounding
  for i, start in sure {
    from = max(start.first, start.second)
    var to = from
    for j in i + 1..sure.size {
      if sure[j].first - sure[j - 1].first > widest_gap { break }
      to = max(to, min(sure[j].first, sure[j].second))
    }

    if to - from > least_length {
      expect spans.any(span => span.from <= from + rounding and to - rounding <= span.to)
    }
  }
}
