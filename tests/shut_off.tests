// A route to a goal that's shut off doesn't search the world around it. The shapes here are huge,
// and everything happens at their faces' corners, among the seams and the open edges.

import gluedgrids { Cell, Cost, Goal, Pose, Shape }
import ./helpers { Plan }

const huge = 1_000_000_000

// Every cell but the walls costs 1. A search that strays fails the test, where it would else hang.
fn cost_among(walls: [Cell], shape: Shape, cell: Cell) -> Cost? {
  across = min(cell.x, shape.width(cell.face) - 1 - cell.x)
  down = min(cell.y, shape.height(cell.face) - 1 - cell.y)
  if across + down > 50 { panic("a search strayed far from its walker and its goal") }
  if walls.has(cell) { none } else { 1 }
}

// Wraps any pose to within 3 cells of a corner of its face.
fn by_corner(shape: Shape, pose: Pose) -> Pose {
  face = pose.cell.face.floor_mod(shape.face_count())
  x = (pose.cell.x % 3).floor_mod(shape.width(face))
  y = (pose.cell.y % 3).floor_mod(shape.height(face))
  Pose { ..pose, cell: Cell { face, x, y } }
}

test "a route to a wall is answered nearby, wherever the walker is" (plan: Plan, a: Pose, b: Pose) {
  shape = plan.shape(scale: huge)
  end = by_corner(shape, a)
  from = each(by_corner(shape, b), Pose { ..b, cell: end.cell })
  goal = each(Goal.cell(end.cell), Goal.pose(end))
  found = shape.route(from, goal, cell => cost_among([end.cell], shape, cell), each(0, 1, 3))

  turns = [from, from.turned_right(), from.turned_around(), from.turned_left()]
  expect (found is not none) == turns.any(pose => goal == :pose(pose) or goal == :cell(pose.cell))
}
