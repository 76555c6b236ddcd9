import gluedgrids { Pose, Shape }
import sim
import tasks
import ./helpers { at }

fn panics(call: concurrent fn()) -> Bool {
  sim.allow_panics(1)
  tasks.isolated(() => call()) catch _ { return true }
  false
}

fn spread_from(x: Int, cost: Int, budget: Int) {
  _ = Shape.sheet(2, 1).spread([at(0, 0), at(x, 0)], _ => cost, budget)
}

test "a spread panics at a start off the shape, a cost below 1 or a negative budget" {
  expect not panics(() => spread_from(x: 0, cost: 1, budget: 0))
  expect panics(() => spread_from(x: 2, cost: 1, budget: 0))
  expect panics(() => spread_from(x: 0, cost: 0, budget: 0))
  expect panics(() => spread_from(x: 0, cost: 1, budget: -1))
}

fn route_with(from_x: Int = 0, to_x: Int = 1, cost: Int = 1, turn_cost: Int = 0, budget: Int = 0) {
  _ = Shape.sheet(2, 1).route(Pose(0, from_x, 0), :cell(at(to_x, 0)), _ => cost, turn_cost, budget)
}

test "a route panics at an end off the shape, a cost below 1, or a negative turn cost or budget" {
  expect not panics(() => route_with())
  expect panics(() => route_with(from_x: -1))
  expect panics(() => route_with(to_x: 2))
  expect panics(() => route_with(cost: 0))
  expect panics(() => route_with(turn_cost: -1))
  expect panics(() => route_with(budget: -1))
}

fn resize_to(width: Int, height: Int) {
  var sheet = Shape.sheet(2, 2)
  sheet.resize(0, width, height) catch _ {}
}

test "a resize panics at a size below 1" {
  expect not panics(() => resize_to(1, 1))
  expect panics(() => resize_to(0, 1))
  expect panics(() => resize_to(1, 0))
}
