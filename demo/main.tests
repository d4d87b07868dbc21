import flatpatches { Crease, Segmentation }
import system { FakeLog, FakeStdout }

test "the demo runs" {
  var stdout = FakeStdout.new()
  code = with Console = edit stdout, Log = FakeLog.new() { main() }
  expect code == 0
  expect stdout.out.utf8_lossy().starts_with("17952 points: 8 patches, 12 creases")
}

test "every face and edge of a randomly sampled room is found whole" (seed: u32) {
  scan = room.scan(seed, density: 100, noise: 0.005)

  // The dust comes last. Specks in the tables' own plane can form a chain of links from one table
  // to the other, and then the spec allows them to be one patch.
  points = scan[..8800] + scan[8800..].filter(speck => not speck.z.is_near(0.75, 0.03))
  options = Options { distance_tolerance: 0.02, angle_tolerance_degrees: 15.0, min_patch_size: 50 }
  found = flatpatches.segment(points, options)
  expect found.patches.size == 8 and found.creases.size == 12

  // A face has 100 points for each square meter, and may trade a few with those beside it.
  for index, area in [20, 20, 12.5, 12.5, 10, 10, 2, 1] {
    expect F64(found.patches[index].members.size).is_near(area * 100.0, 3.0 * area + 5.0)
  }

  // An edge runs along one axis, from wall to wall, unless chance left one face bare near its end.
  for crease in found.creases {
    span = crease.end - crease.start
    edge = [5.0, 4.0, 2.5][span.dominant_axis()]
    expect min(edge - 0.8, measured_length(points, found, crease)) <= span.length() <= edge + 0.8
  }
}

// Returns how much of a crease's line has members of both patches within 0.1 of it.
fn measured_length(points: [Point], found: Segmentation, crease: Crease) -> F64 {
  direction = (crease.end - crease.start).normalize_or_zero()
  var start = -F64.infinity(), end = F64.infinity()
  for patch in [crease.patches.0, crease.patches.1] {
    offsets = found.patches[patch].members.map(member => points[member] - crease.start)
    along = offsets
      .filter(offset => offset.cross(direction).length() <= 0.1)
      .map(offset => offset.dot(direction))
      .sorted_by(at => at)
    (start, end) = (max(start, along[0]), min(end, along[along.size - 1]))
  }

  end - start
}
