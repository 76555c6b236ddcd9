// A route to a goal that's shut off doesn't search the world around it. The shapes here are huge,
// and everything happens at their faces' corners, among the seams and the open edges.

import gluedgrids { Cell, Cost, Direction, Goal, Pose, Shape }
import ./helpers { Plan, pose_on }

const huge = 1_000_000_000

// Every cell but the walls costs 1. A search that strays fails the test, where it would else hang.
fn cost_among(walls: [Cell], shape: Shape, cell: Cell) -> Cost? {
  across = min(cell.x, shape.width(cell.face) - 1 - cell.x)
  down = min(cell.y, shape.height(cell.face) - 1 - cell.y)
  if across + down > 50 { panic("a search strayed far from its walker and its goal") }
  if walls.has(cell) { none } else { 1 }
}

// Puts a drawn pose within 3 cells of a corner of its face. A negative x or y wraps to the far
// side.
fn by_corner(shape: Shape, pose: Pose) -> Pose {
  pose_on(shape, Pose {
    ..pose,
    cell: Cell { ..pose.cell, x: pose.cell.x % 3, y: pose.cell.y % 3 },
  })
}

test "a route to a wall is answered nearby, wherever the walker is" (plan: Plan, a: Pose, b: Pose) {
  shape = plan.shape(scale: huge)
  end = by_corner(shape, a)
  from = each(by_corner(shape, b), Pose { ..b, cell: end.cell })
  goal = each(Goal.cell(end.cell), Goal.pose(end))
  found = shape.route(from, goal, cell => cost_among([end.cell], shape, cell), each(0, 1, 3))

  turns = [from, from.turned_right(), from.turned_around(), from.turned_left()]
  expect (found is not none) == turns.any(pose => goal == :pose(pose) or goal == :cell(pose.cell))
}

// The walls are the cells just outside the land.
data Island { land: List<Cell>, walls: List<Cell> }

type Trail = List<Direction> where it.size <= 6

// The land is what a trail from that cell covers.
fn island_from(shape: Shape, first: Cell, trail: Trail) -> Island {
  var land: List<Cell> = [first], cell = first
  for heading in trail {
    cell = shape.step(Pose { cell, heading })?.cell else continue
    land.push(cell)
  }

  around = land.flat_map(inner => {
    Direction.all.filter_map(heading => shape.step(Pose { cell: inner, heading })?.cell)
  })

  Island { land, walls: around.filter(outer => not land.has(outer)) }
}

test "a route to or from any small island is answered nearby" (
  plan: Plan,
  trail: Trail,
  a: Pose,
  b: Pose,
) {
  shape = plan.shape(scale: huge)
  (inner, other) = (by_corner(shape, a), by_corner(shape, b))
  Island { land, walls } = island_from(shape, inner.cell, trail)
  turn_cost = each(0, 1, 3)

  inward = shape.route(other, :cell(inner.cell), cell => cost_among(walls, shape, cell), turn_cost)
  expect (inward is not none) == (land.has(other.cell) or walls.has(other.cell))

  outward = shape.route(inner, :cell(other.cell), cell => cost_among(walls, shape, cell), turn_cost)
  expect (outward is not none) == land.has(other.cell)

  if inward is none {
    expect shape.route(other, :pose(inner), cell => cost_among(walls, shape, cell), turn_cost)
      is none
  }
}
