import gluedgrids { Direction, Edge, Joint, Pose, Shape }
import ./helpers { mirrored }

// Two faces of 4 by 4, with the first one's east edge glued to a side of the second.
fn pair(side: Direction, joint: Joint) -> Shape {
  var shape = Shape.new()
  shape.glue(Edge(shape.add_face(4, 4), :east), Edge(shape.add_face(4, 4), side), joint)
  shape
}

test "a step on a face moves one cell" {
  shape = pair(:west, :plain)
  expect shape.step(Pose(0, 1, 2, :north)) == Pose(0, 1, 1, :north)
  expect shape.step(Pose(0, 1, 2, :east)) == Pose(0, 2, 2, :east)
  expect shape.step(Pose(0, 1, 2, :south)) == Pose(0, 1, 3, :south)
  expect shape.step(Pose(0, 1, 2, :west)) == Pose(0, 0, 2, :west)
}

test "an open edge can't be crossed" {
  shape = pair(:west, :plain)
  expect shape.step(Pose(0, 1, 0, :north)) is none
  expect shape.step_back(Pose(0, 0, 1, :east)) is none
}

test "a plain joint turns the heading to suit the next face" {
  from = Pose(0, 3, 1, :east)
  expect pair(:west, :plain).step(from) == Pose(1, 0, 1, :east)
  expect pair(:north, :plain).step(from) == Pose(1, 2, 0, :south)
  expect pair(:east, :plain).step(from) == Pose(1, 3, 2, :west)
  expect pair(:south, :plain).step(from) == Pose(1, 1, 3, :north)
}

test "a flipped joint meets the other end of the edge, and mirrors the walker" {
  from = Pose(0, 3, 1, :east)
  expect pair(:west, :flipped).step(from) == mirrored(Pose(1, 0, 2, :east))
  expect pair(:north, :flipped).step(from) == mirrored(Pose(1, 1, 0, :south))
  expect pair(:east, :flipped).step(from) == mirrored(Pose(1, 3, 1, :west))
  expect pair(:south, :flipped).step(from) == mirrored(Pose(1, 2, 3, :north))
}

test "stepping across a seam and back restores the position and the heading" {
  shape = pair(each(Direction.all), each(Joint.all))
  from = Pose { ..Pose(0, 3, each(0..4), :east), is_mirrored: each(false, true) }
  to = shape.step(from) else panic("the east edge is glued")
  expect shape.step_back(to) == from
}
