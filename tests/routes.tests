// Routes to a goal that's shut off by walls are in shut_off.tests.

import gluedgrids { BoxFace, Cell, Cost, Pose, Route, Shape }
import ./helpers { at, mirrored, on_box }
import ./search_helpers { told }

test "a route goes over a cube's top, or around its side if that's walled" {
  (from, goal) = (Pose(BoxFace.front.number, 1, 1, :north), on_box(:back, 1, 1))
  over = Shape.cube(3).route(from, :cell(goal), _ => 1)
  expect told(over) == "FFFFFF at 6"
  expect over?.poses.last() == Pose { cell: goal, heading: :south }

  wall = on_box(:top, 1, 1)
  around = Shape.cube(3).route(from, :cell(goal), cell => if cell == wall { none } else { 1 })
  expect told(around) == "RFFFFFF at 6"
  expect around?.poses.last() == Pose { cell: goal, heading: :east }
}

test "a walker can become mirrored on a twisted band, but not on a tube" {
  from = Pose(0, 0, 0, :east)
  goal = mirrored(from)
  expect told(Shape.twisted_band(4, 3).route(from, :pose(goal), _ => 1, turn_cost: 1))
    == "FFFFRFFL at 8"

  expect Shape.tube(4, 3).route(from, :pose(goal), _ => 1, turn_cost: 1) is none
}

fn hill(cell: Cell) -> Cost? {
  if cell == at(1, 1) { 6 } else { 1 }
}

test "a route goes around a hill, unless turning makes that as dear" {
  (sheet, from, goal) = (Shape.sheet(3, 3), Pose(0, 0, 1, :east), at(2, 1))
  expect told(sheet.route(from, :cell(goal), hill)) == "RFLFFLF at 4"
  expect told(sheet.route(from, :cell(goal), hill, budget: 4)) == "RFLFFLF at 4"
  expect sheet.route(from, :cell(goal), hill, budget: 3) is none
  expect told(sheet.route(from, :cell(goal), hill, turn_cost: 1)) == "FF at 7"
}

fn between_walls(cell: Cell) -> Cost? {
  if cell.x == 1 { 1 } else { none }
}

test "a walker can leave a wall, or stay on it, but can't enter one" {
  (sheet, from) = (Shape.sheet(3, 1), Pose(0, 0, 0, :west))
  expect sheet.route(from, :cell(at(1, 0)), between_walls) == Route {
    moves: [:right, :right, :forward],
    poses: [Pose(0, 0, 0, :north), Pose(0, 0, 0, :east), Pose(0, 1, 0, :east)],
    total: 1,
  }

  expect sheet.route(from, :cell(at(2, 0)), between_walls) is none
  expect sheet.route(from, :cell(at(0, 0)), between_walls)
    == Route { moves: [], poses: [], total: 0 }
  expect told(sheet.route(from, :pose(Pose(0, 0, 0, :south)), between_walls)) == "L at 0"
}

test "huge costs don't overflow a route" {
  (sheet, from, most) = (Shape.sheet(3, 1), Pose(0, 0, 0, :east), Int.max_value())
  expect told(sheet.route(from, :cell(at(1, 0)), _ => most)) == "F at {most}"
  expect sheet.route(from, :cell(at(2, 0)), _ => most) is none
  expect told(sheet.route(from, :pose(from.turned_left()), _ => 1, turn_cost: most))
    == "L at {most}"
  expect sheet.route(from, :pose(from.turned_around()), _ => 1, turn_cost: most) is none
}

test "on a huge cube, a near goal, a small budget or a wall for a goal answers at once" {
  (cube, from) = (Shape.cube(1_000_000_000), Pose(BoxFace.front.number, 999_999_999, 0))
  far = on_box(:back, 5, 5)
  expect told(cube.route(from, :cell(on_box(:right, 1, 0)), _ => 1)) == "RFF at 2"
  expect cube.route(from, :cell(far), _ => 1, budget: 9) is none
  expect cube.route(from, :cell(far), cell => if cell == far { none } else { 1 }) is none
}

test "a small budget answers at once, however much is open around the goal" {
  (cube, from) = (Shape.cube(1_000_000_000), Pose(BoxFace.front.number, 5, 5, :east))
  far = on_box(:back, 500_000_000, 500_000_000)
  expect cube.route(from, :cell(far), _ => 1, budget: 10) is none
}
