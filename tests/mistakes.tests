import gluedgrids { Shape }
import sim
import tasks
import ./helpers { at }

fn panics(search: concurrent fn()) -> Bool {
  sim.allow_panics(1)
  tasks.isolated(() => search()) catch _ { return true }
  false
}

fn spread_from(x: Int, cost: Int, budget: Int) {
  _ = Shape.sheet(2, 1).spread([at(0, 0), at(x, 0)], _ => cost, budget)
}

test "a spread panics at a start off the shape, a cost below 1 or a negative budget" {
  expect not panics(() => spread_from(x: 0, cost: 1, budget: 0))
  expect panics(() => spread_from(x: 2, cost: 1, budget: 0))
  expect panics(() => spread_from(x: 0, cost: 0, budget: 0))
  expect panics(() => spread_from(x: 0, cost: 1, budget: -1))
}
