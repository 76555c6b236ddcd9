import gluedgrids { Cost, Move, Pose, Shape, Surface }
import ./helpers { at }

table cost_of(symbol: Char) -> Cost? {
  '#'  => none
  '^'  => 5
  else => 1
}

fn valley() -> Surface<Char> {
  row = "..#.^.".char_list()
  Surface<Char>.filled_by(Shape.tube(6, 1), cell => row[cell.x])
}

test "a spread takes its costs from a surface's values" {
  expect valley().spread([at(1, 0)], cost_of).get(at(3, 0))?.total == 8
  expect valley().spread([at(1, 0)], cost_of, budget: 7).cells()
    == [at(1, 0), at(0, 0), at(5, 0), at(4, 0)]
}

test "a route takes its costs from a surface's values" {
  from = Pose(0, 1, 0, :east)
  route = valley().route(from, :cell(at(3, 0)), cost_of, turn_cost: 2) else panic("no route")
  expect route.moves == [Move.right, :right, :forward, :forward, :forward, :forward]
  expect route.total == 12
  expect valley().route(from, :cell(at(3, 0)), cost_of, turn_cost: 2, budget: 11) is none
}

test "a start may be on a wall, on a shape or a surface" {
  land =
    Surface<Char>.filled_by(Shape.sheet(5, 5), cell => if cell == at(0, 0) { '#' } else { '.' })
  expect land.spread([at(0, 0)], cost_of).cells().size == 25
  expect land.shape.spread([at(0, 0)], cell => cost_of(land.at(cell))).cells().size == 25

  (from, to) = (Pose(0, 0, 0, :east), at(2, 0))
  route = land.route(from, :cell(to), cost_of) else panic("no route")
  expect route.moves == [Move.forward, :forward] and route.total == 2
  expect land.shape.route(from, :cell(to), cell => cost_of(land.at(cell))) == route
}
