// A face stays one solid patch when another scan's lines fall between the first's.

import ./faces { expect_equal_faces }
import ./scenes { moved, north, stepped }

test "a floor is one patch when a second set of lines is near the first" {
  (shift, area) = each((0.04, 4.08), (0.03, 4.06), (0.05, 4.1), (0.06, 4.12))
  lines = stepped(2.0, 0.02, 0.2)
  expect_equal_faces(lines + moved(lines, north * shift), count: 1, holes: 0, area)
}

test "two such floors stay separate" {
  lines = stepped(2.0, 0.02, 0.2)
  floor = lines + moved(lines, north * 0.04)
  expect_equal_faces(floor + moved(floor, north * 3.0), count: 2, holes: 0, area: 4.08)
}
