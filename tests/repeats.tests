// Measuring the same places again gives the answer that one reading does.

import flatpatches { Point }
import random
import ./faces { expect_equal_faces, expect_solid_face }
import ./scenes { blurred, east, moved, north, scattered, stepped, up }

fn read_again(places: [Point], times: Size) -> List<Point> {
  List.filled_by(times, k => moved(places, up * (0.0002 * F64(k)))).flatten()
}

test "a floor of scan lines is one patch when it's read again" {
  (apart, times) = each((0.2, 5), (0.4, 3))
  expect_equal_faces(read_again(stepped(2.0, 0.02, apart), times), count: 1, holes: 0, area: 4.0)
}

test "two such floors stay separate" {
  floor = read_again(stepped(2.0, 0.02, 0.2), 5)
  expect_equal_faces(floor + moved(floor, north * 3.0), count: 2, holes: 0, area: 4.0)
}

test "so is one whose points are too far apart to be thinned" {
  expect_equal_faces(read_again(stepped(4.0, 0.05, 1.0), 3), count: 1, holes: 0, area: 16.0)
}

test "places at random get no holes when each is read three times" {
  var rng = random.new(each(1..=3))
  places = scattered(edit rng, Point.zero(), east * 4.0, north * 4.0, 400.0, 0.0)
  expect_solid_face(blurred(edit rng, places.repeat(3), (east + north + up) * 0.001), 15.8)
}
