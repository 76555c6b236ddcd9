test "right turns go clockwise" {
  expect Direction.all.map(heading => Pose(0, 1, 2, heading).turned_right().heading)
    == [:east, :south, :west, :north]
}

test "a mirrored walker's right is the face's left" {
  mirrored = Pose { ..Pose(0, 1, 2, :north), is_mirrored: true }
  expect mirrored.turned_right() == Pose { ..mirrored, heading: :west }
  expect mirrored.turned_left() == Pose { ..mirrored, heading: :east }
}

test "two turns the same way are a turn around" (pose: Pose) {
  expect pose.turned_right().turned_right() == pose.turned_around()
  expect pose.turned_left().turned_left() == pose.turned_around()
}
