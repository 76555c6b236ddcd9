import gluedgrids { Direction, Pose }
import ./helpers { mirrored }

test "right turns go clockwise" {
  expect Direction.all.map(heading => Pose(0, 1, 2, heading).turned_right().heading)
    == [:east, :south, :west, :north]
}

test "a mirrored walker's right is the face's left" {
  walker = mirrored(Pose(0, 1, 2, :north))
  expect walker.turned_right() == Pose { ..walker, heading: :west }
  expect walker.turned_left() == Pose { ..walker, heading: :east }
}

test "two turns the same way are a turn around" (pose: Pose) {
  expect pose.turned_right().turned_right() == pose.turned_around()
  expect pose.turned_left().turned_left() == pose.turned_around()
}
