import gluedgrids { BoxFace, Cell, Cost, Goal, Pose, Route, Shape, Surface }
import ./helpers { at, mirrored, on_box }

// Such as "RFF at 2".
fn told(found: Route?) -> Text {
  route = found else return "no route"
  letters = route.moves.map(move => move.name[..1].upper_ascii())
  "{letters.join("")} at {route.total}"
}

test "a route goes over a cube's top, or around its side if that's walled" {
  (from, goal) = (Pose(BoxFace.front.number, 1, 1, :north), on_box(:back, 1, 1))
  over = Shape.cube(3).route(from, :cell(goal), _ => 1)
  expect told(over) == "FFFFFF at 6"
  expect over?.poses.last() == Pose { cell: goal, heading: :south }

  wall = on_box(:top, 1, 1)
  around = Shape.cube(3).route(from, :cell(goal), cell => if cell == wall { none } else { 1 })
  expect told(around) == "RFFFFFF at 6"
  expect around?.poses.last() == Pose { cell: goal, heading: :east }
}

test "a walker can become mirrored on a twisted band, but not on a tube" {
  from = Pose(0, 0, 0, :east)
  goal = mirrored(from)
  expect told(Shape.twisted_band(4, 3).route(from, :pose(goal), _ => 1, turn_cost: 1))
    == "FFFFRFFL at 8"

  expect Shape.tube(4, 3).route(from, :pose(goal), _ => 1, turn_cost: 1) is none
}

fn hill(cell: Cell) -> Cost? {
  if cell == at(1, 1) { 6 } else { 1 }
}

test "a route goes around a hill, unless turning makes that as dear" {
  (sheet, from, goal) = (Shape.sheet(3, 3), Pose(0, 0, 1, :east), at(2, 1))
  expect told(sheet.route(from, :cell(goal), hill)) == "RFLFFLF at 4"
  expect told(sheet.route(from, :cell(goal), hill, budget: 4)) == "RFLFFLF at 4"
  expect sheet.route(from, :cell(goal), hill, budget: 3) is none
  expect told(sheet.route(from, :cell(goal), hill, turn_cost: 1)) == "FF at 7"
}

fn between_walls(cell: Cell) -> Cost? {
  if cell.x == 1 { 1 } else { none }
}

test "a walker can leave a wall, or stay on it, but can't enter one" {
  (sheet, from) = (Shape.sheet(3, 1), Pose(0, 0, 0, :west))
  expect sheet.route(from, :cell(at(1, 0)), between_walls) == Route {
    moves: [:right, :right, :forward],
    poses: [Pose(0, 0, 0, :north), Pose(0, 0, 0, :east), Pose(0, 1, 0, :east)],
    total: 1,
  }

  expect sheet.route(from, :cell(at(2, 0)), between_walls) is none
  expect sheet.route(from, :cell(at(0, 0)), between_walls)
    == Route { moves: [], poses: [], total: 0 }
  expect told(sheet.route(from, :pose(Pose(0, 0, 0, :south)), between_walls)) == "L at 0"
}

test "huge costs don't overflow a route" {
  (sheet, from, most) = (Shape.sheet(3, 1), Pose(0, 0, 0, :east), Int.max_value())
  expect told(sheet.route(from, :cell(at(1, 0)), _ => most)) == "F at {most}"
  expect sheet.route(from, :cell(at(2, 0)), _ => most) is none
  expect told(sheet.route(from, :pose(from.turned_left()), _ => 1, turn_cost: most))
    == "L at {most}"
  expect sheet.route(from, :pose(from.turned_around()), _ => 1, turn_cost: most) is none
}

test "on a huge cube, a near goal, a small budget or a wall for a goal answers at once" {
  (cube, from) = (Shape.cube(1_000_000_000), Pose(BoxFace.front.number, 999_999_999, 0))
  far = on_box(:back, 5, 5)
  expect told(cube.route(from, :cell(on_box(:right, 1, 0)), _ => 1)) == "RFF at 2"
  expect cube.route(from, :cell(far), _ => 1, budget: 9) is none
  expect cube.route(from, :cell(far), cell => if cell == far { none } else { 1 }) is none
}

// Every cell but the walls costs 1.
fn told_among(walls: [Cell], shape: Shape, from: Pose, goal: Goal) -> Text {
  told(shape.route(from, goal, cell => if walls.has(cell) { none } else { 1 }))
}

test "a walker that stands on a wall can turn there, but can't come back mirrored" {
  band = Shape.twisted_band(1_000_000_000, 1_000_000_000)
  (from, north) = (mirrored(Pose(0, 5, 5, :east)), Pose(0, 5, 5, :north))
  walls = [at(5, 5)]
  expect told_among(walls, band, from, :pose(north)) == "no route"
  expect told_among(walls, band, from, :pose(mirrored(north))) == "R at 0"
  expect told_among(walls, band, from, :cell(at(5, 5))) == " at 0"
}

test "an island has no route to it, except from one of its walls or through a gap" {
  (cube, goal) = (Shape.cube(1_000_000_000), Goal.cell(on_box(:front, 9, 5)))
  front = BoxFace.front.number
  walls = [(8, 5), (9, 4), (9, 6), (10, 5)].map(((x, y)) => on_box(:front, x, y))
  expect told_among(walls, cube, Pose(front, 5, 5, :east), goal) == "no route"
  expect told_among(walls, cube, Pose(front, 8, 5, :east), goal) == "F at 1"
  expect told_among(walls[..3], cube, Pose(front, 5, 5, :east), goal) == "FFRFFLFFFLFFLF at 10"
}

test "an island can lie across seams" {
  n = 1_000_000_000
  (cube, from, corner) = (Shape.cube(n), Pose(BoxFace.front.number, 2, 0), on_box(:front, 0, 0))
  walls = [
    on_box(:front, 1, 0),
    on_box(:front, 0, 1),
    on_box(:left, n - 2, 0),
    on_box(:left, n - 1, 1),
    on_box(:top, 0, n - 2),
    on_box(:top, 1, n - 1),
  ]

  expect told_among(walls, cube, from, :cell(corner)) == "no route"

  found = cube.route(from, :cell(corner), cell => if walls[..2].has(cell) { none } else { 1 })
  expect told(found) == "FLFFLF at 4"
  expect found?.poses.last() == Pose { cell: corner, heading: :south }
}

test "an island can lie across a flipped joint" {
  walls = [at(1, 0), at(0, 1), at(38, 39), at(39, 38)]
  band = Surface<Bool>.filled_by(Shape.twisted_band(40, 40), cell => walls.has(cell))
  goal = Goal.cell(at(39, 39))
  expect band.route(Pose(0, 2, 0, :west), goal, is_wall => if is_wall { none } else { 1 }) is none

  found = band.route(Pose(0, 1, 0, :west), goal, is_wall => if is_wall { none } else { 1 })
  expect told(found) == "FF at 2"
  expect found?.poses.last() == mirrored(Pose(0, 39, 39, :west))
}

// The wall shuts in 10,000 cells.
fn walled_square(cell: Cell) -> Cost? {
  is_in_square = cell.face == BoxFace.front.number and 100 <= cell.x <= 201 and 100 <= cell.y <= 201
  if is_in_square and (cell.x is 100 | 201 or cell.y is 100 | 201) { none } else { 1 }
}

test "there's no route into a walled square, or out of it" {
  cube = Shape.cube(1_000_000_000)
  (outside, inside) = (on_box(:front, 5, 5), on_box(:front, 150, 150))
  expect cube.route(Pose { cell: outside, heading: :east }, :cell(inside), walled_square) is none
  expect cube.route(Pose { cell: inside, heading: :east }, :cell(outside), walled_square) is none
}

test "a small budget answers at once, however much is open around the goal" {
  (cube, from) = (Shape.cube(1_000_000_000), Pose(BoxFace.front.number, 5, 5, :east))
  far = on_box(:back, 500_000_000, 500_000_000)
  expect cube.route(from, :cell(far), _ => 1, budget: 10) is none
}
