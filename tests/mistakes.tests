import gluedgrids { Cell, Goal, Patch, Pose, Shape, Surface, Window }
import sim
import tasks
import ./helpers { Plan, at, pose_on }
import ./search_helpers { SmallBudget, Terrain }

fn panics(call: concurrent fn()) -> Bool {
  sim.allow_panics(1)
  tasks.isolated(() => call()) catch _ { return true }
  false
}

fn stamp_a_hole(center: Pose) {
  var land = Surface<Char>.filled(Shape.sheet(3, 2), '-')
  land.stamp(center, Patch<Char?>.filled_by(Window.around(0), (_, _) => none)) catch _ {}
}

test "a walker just off the shape panics, even in a call that would go nowhere" {
  (sheet, land) = (Shape.sheet(3, 2), Surface<Char>.filled(Shape.sheet(3, 2), '-'))
  (walker, is_off) = each((Pose(0, 3, 0, :west), true), (Pose(0, 2, 0, :west), false))
  expect panics(() => { _ = sheet.step(walker) }) == is_off
  expect panics(() => { _ = sheet.step_back(walker) }) == is_off
  expect panics(() => { _ = sheet.walk(walker, 0) }) == is_off
  expect panics(() => { _ = sheet.line(walker) }) == is_off
  expect panics(() => { _ = sheet.locate(walker, 0, 0) }) == is_off
  expect panics(() => { _ = land.at(walker.cell) }) == is_off
  expect panics(() => { _ = land.cut_out(walker, Window.around(0)) }) == is_off
  expect panics(() => stamp_a_hole(walker)) == is_off
}

fn make_sheet(width: Int) { _ = Shape.sheet(width, 1) }

test "making a sheet panics at a size below 1" {
  expect not panics(() => make_sheet(width: 1))
  expect panics(() => make_sheet(width: 0))
}

fn make_window(left: Int, right: Int) { _ = Window { left, top: 0, right, bottom: 0 } }

test "making a window panics if it's inside out" {
  expect not panics(() => make_window(left: 0, right: 0))
  expect panics(() => make_window(left: 1, right: 0))
}

test "filling a surface panics if it has more cells than memory can hold" {
  expect not panics(() => { _ = Surface<Char>.filled(Shape.cube(2), '-') })
  expect panics(() => { _ = Surface<Char>.filled(Shape.cube(1_000_000_000), '-') })
}

fn spread_from(x: Int, cost: Int, budget: Int) {
  _ = Shape.sheet(2, 1).spread([at(0, 0), at(x, 0)], _ => cost, budget)
}

test "a spread panics at a start off the shape, a cost below 1 or a negative budget" {
  expect not panics(() => spread_from(x: 0, cost: 1, budget: 0))
  expect panics(() => spread_from(x: 2, cost: 1, budget: 0))
  expect panics(() => spread_from(x: 0, cost: 0, budget: 0))
  expect panics(() => spread_from(x: 0, cost: 1, budget: -1))
}

fn route_with(from_x: Int = 0, to_x: Int = 1, cost: Int = 1, turn_cost: Int = 0, budget: Int = 0) {
  _ = Shape.sheet(2, 1).route(Pose(0, from_x, 0), :cell(at(to_x, 0)), _ => cost, turn_cost, budget)
}

test "a route panics at an end off the shape, a cost below 1, or a negative turn cost or budget" {
  expect not panics(() => route_with())
  expect panics(() => route_with(from_x: -1))
  expect panics(() => route_with(to_x: 2))
  expect panics(() => route_with(cost: 0))
  expect panics(() => route_with(turn_cost: -1))
  expect panics(() => route_with(budget: -1))
}

// A sheet whose town at (0, 0) costs 0.
fn free_town() -> Surface<Int> {
  Surface<Int>.filled_by(Shape.sheet(5, 5), cell => if cell == at(0, 0) { 0 } else { 1 })
}

test "a spread panics if any of its starts costs 0, whatever the budget" {
  land = free_town()
  (starts, budget): (List<Cell>, Int) =
    each(([at(0, 0)], Int.max_value()), ([at(4, 4), at(0, 0)], 0))
  expect panics(() => { _ = land.shape.spread(starts, cell => land.at(cell), budget) })
  expect panics(() => { _ = land.spread(starts, cost => cost, budget) })
}

test "a route panics if its start costs 0, whatever the goal" {
  (land, from, to) = (free_town(), Pose(0, 0, 0, :east), at(each(0, 1, 2), 0))
  expect panics(() => { _ = land.shape.route(from, :cell(to), cell => land.at(cell)) })
  expect panics(() => { _ = land.route(from, :cell(to), cost => cost) })
}

test "a spread only panics at a cell that costs 0 if it comes to that cell" {
  land = Surface<Int>.filled_by(Shape.sheet(5, 1), cell => if cell == at(4, 0) { 0 } else { 1 })
  expect land.spread([at(0, 0)], cost => cost, budget: 1).cells() == [at(0, 0), at(1, 0)]
  expect panics(() => { _ = land.spread([at(0, 0)], cost => cost) })
}

type BadCost = Int where it < 1

// Both searches start from `from`, whose cell has the bad cost. The spread has other starts too.
data BadStart { plan: Plan, seed: u32, cost: BadCost, from: Pose, to: Pose, other: Pose }

test "any search panics at a cost below 1 on any start" (drawn: BadStart, small: SmallBudget) {
  shape = drawn.plan.shape()
  (from, to) = (pose_on(shape, drawn.from), pose_on(shape, drawn.to))
  other = pose_on(shape, drawn.other)
  var land = each(Terrain.flat, :maze).costs(shape, drawn.seed)
  land.set(from.cell, drawn.cost)
  budget = each(0, small, Int.max_value())
  turn_cost = each(0, 1)

  for place in 0..3 {
    var starts: List<Cell> = [to.cell, other.cell]
    starts.insert(place, from.cell)
    expect panics(() => { _ = shape.spread(starts, cell => land.at(cell), budget) })
    expect panics(() => { _ = land.spread(starts, cost => cost, budget) })
  }

  for goal in [Goal.cell(to.cell), :pose(to), :pose(from)] {
    expect panics(() => {
      _ = shape.route(from, goal, cell => land.at(cell), turn_cost, budget)
    })

    expect panics(() => { _ = land.route(from, goal, cost => cost, turn_cost, budget) })
  }
}

fn resize_to(width: Int, height: Int) {
  var sheet = Shape.sheet(2, 2)
  sheet.resize(0, width, height) catch _ {}
}

test "a resize panics at a size below 1" {
  expect not panics(() => resize_to(1, 1))
  expect panics(() => resize_to(0, 1))
  expect panics(() => resize_to(1, 0))
}
