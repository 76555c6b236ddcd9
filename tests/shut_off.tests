// A route to a goal that's shut off, on a wall or an island, doesn't search the world around it.
// Most shapes here are huge, and most of what happens is near their faces' corners, among the seams
// and the open edges.

import gluedgrids { BoxFace, Cell, Cost, Direction, Goal, Pose, Route, Shape, Surface }
import ./helpers { Plan, at, mirrored, on_box, pose_on }
import ./search_helpers { told }

const huge = 1_000_000_000

// Every cell but the walls costs 1. A search that strays from the corners fails the test, where it
// would otherwise hang.
fn route_among(walls: [Cell], shape: Shape, from: Pose, goal: Goal, turn_cost: Int = 0) -> Route? {
  shape.route(from, goal, cell => {
    across = min(cell.x, shape.width(cell.face) - 1 - cell.x)
    down = min(cell.y, shape.height(cell.face) - 1 - cell.y)
    if across + down > 50 { panic("a search strayed far from its walker and its goal") }
    if walls.has(cell) { none } else { 1 }
  }, turn_cost)
}

// Puts a drawn pose within 3 cells of any corner of its face, since a negative x or y wraps around.
fn by_corner(shape: Shape, pose: Pose) -> Pose {
  pose_on(shape, Pose {
    ..pose,
    cell: Cell { ..pose.cell, x: pose.cell.x % 3, y: pose.cell.y % 3 },
  })
}

test "a walker that stands on a wall can turn there, but can't come back mirrored" {
  band = Shape.twisted_band(huge, huge)
  (from, north) = (mirrored(Pose(0, 5, 5, :east)), Pose(0, 5, 5, :north))
  walls = [at(5, 5)]
  expect told(route_among(walls, band, from, :pose(north))) == "no route"
  expect told(route_among(walls, band, from, :pose(mirrored(north)))) == "R at 0"
  expect told(route_among(walls, band, from, :cell(at(5, 5)))) == " at 0"
}

test "a route to a wall is answered nearby, wherever the walker is" (plan: Plan, a: Pose, b: Pose) {
  shape = plan.shape(scale: huge)
  end = by_corner(shape, a)
  from = each(by_corner(shape, b), Pose { ..b, cell: end.cell })
  goal = each(Goal.cell(end.cell), Goal.pose(end))
  found = route_among([end.cell], shape, from, goal, each(0, 1, 3))

  turns = [from, from.turned_right(), from.turned_around(), from.turned_left()]
  expect (found is not none) == turns.any(pose => goal == :pose(pose) or goal == :cell(pose.cell))
}

test "an island has no route to it, except from one of its walls or through a gap" {
  (cube, goal) = (Shape.cube(huge), Goal.cell(on_box(:front, 9, 5)))
  front = BoxFace.front.number
  walls = [(8, 5), (9, 4), (9, 6), (10, 5)].map(((x, y)) => on_box(:front, x, y))
  expect told(route_among(walls, cube, Pose(front, 5, 5, :east), goal)) == "no route"
  expect told(route_among(walls, cube, Pose(front, 8, 5, :east), goal)) == "F at 1"
  expect told(route_among(walls[..3], cube, Pose(front, 5, 5, :east), goal))
    == "FFRFFLFFFLFFLF at 10"
}

test "an island can lie across seams" {
  (cube, from, corner) = (Shape.cube(huge), Pose(BoxFace.front.number, 2, 0), on_box(:front, 0, 0))
  walls = [
    on_box(:front, 1, 0),
    on_box(:front, 0, 1),
    on_box(:left, huge - 2, 0),
    on_box(:left, huge - 1, 1),
    on_box(:top, 0, huge - 2),
    on_box(:top, 1, huge - 1),
  ]

  expect told(route_among(walls, cube, from, :cell(corner))) == "no route"

  found = route_among(walls[..2], cube, from, :cell(corner))
  expect told(found) == "FLFFLF at 4"
  expect found?.poses.last() == Pose { cell: corner, heading: :south }
}

test "an island can lie across a flipped joint" {
  walls = [at(1, 0), at(0, 1), at(38, 39), at(39, 38)]
  band = Surface<Bool>.filled_by(Shape.twisted_band(40, 40), cell => walls.has(cell))
  goal = Goal.cell(at(39, 39))
  expect band.route(Pose(0, 2, 0, :west), goal, is_wall => if is_wall { none } else { 1 }) is none

  found = band.route(Pose(0, 1, 0, :west), goal, is_wall => if is_wall { none } else { 1 })
  expect told(found) == "FF at 2"
  expect found?.poses.last() == mirrored(Pose(0, 39, 39, :west))
}

// The wall shuts in 10,000 cells.
fn walled_square(cell: Cell) -> Cost? {
  is_in_square = cell.face == BoxFace.front.number and 100 <= cell.x <= 201 and 100 <= cell.y <= 201
  if is_in_square and (cell.x is 100 | 201 or cell.y is 100 | 201) { none } else { 1 }
}

test "there's no route into a walled square, or out of it" {
  cube = Shape.cube(huge)
  (outside, inside) = (on_box(:front, 5, 5), on_box(:front, 150, 150))
  expect cube.route(Pose { cell: outside, heading: :east }, :cell(inside), walled_square) is none
  expect cube.route(Pose { cell: inside, heading: :east }, :cell(outside), walled_square) is none
}

// The walls are the cells just outside the land.
data Island { land: List<Cell>, walls: List<Cell> }

type Trail = List<Direction> where it.size <= 6

// The land is what a trail from that cell covers.
fn island_from(shape: Shape, first: Cell, trail: Trail) -> Island {
  var land: List<Cell> = [first], cell = first
  for heading in trail {
    cell = shape.step(Pose { cell, heading })?.cell else continue
    land.push(cell)
  }

  around = land.flat_map(inner => {
    Direction.all.filter_map(heading => shape.step(Pose { cell: inner, heading })?.cell)
  })

  Island { land, walls: around.filter(outer => not land.has(outer)) }
}

test "a route to or from any small island is answered nearby" (
  plan: Plan,
  trail: Trail,
  a: Pose,
  b: Pose,
) {
  shape = plan.shape(scale: huge)
  (inner, other) = (by_corner(shape, a), by_corner(shape, b))
  Island { land, walls } = island_from(shape, inner.cell, trail)
  turn_cost = each(0, 1, 3)

  inward = route_among(walls, shape, other, :cell(inner.cell), turn_cost)
  expect (inward is not none) == (land.has(other.cell) or walls.has(other.cell))

  outward = route_among(walls, shape, inner, :cell(other.cell), turn_cost)
  expect (outward is not none) == land.has(other.cell)

  if inward is none {
    expect route_among(walls, shape, other, :pose(inner), turn_cost) is none
  }
}
