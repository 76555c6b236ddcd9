// States that a loop of several routes never panics, each with its own kind of costs. That's much
// harder for a release to prove than one call is. slow/importers.sh releases this from another
// project.

import gluedgrids { Cell, Cost, Pose, Shape, Surface }

data Tile { height: F64, name: Text?, counts: Map<Text, Int> }

fn cost_of(tile: Tile) -> Cost? { Cost.of(tile.counts.get("rocks") else 1) }

fn tour(land: Surface<Tile>, start: Pose, stops: [Cell], walls: Set<Cell>, costs: [Int]) -> Bool {
  claim never panics

  var from = start
  for stop in stops {
    if not land.shape.has(from.cell) or not land.shape.has(stop) { return false }
    leg = land.route(from, :cell(stop), cost_of, turn_cost: 2) else return false
    facing_north = Pose { cell: stop }
    _ = land.shape.route(from, :pose(facing_north), cell => if walls.has(cell) { none } else { 1 })
    _ = land.shape.route(from, :cell(stop), cell => Cost.of(try costs.get(cell.x)))
    _ = land.shape.route(from, :cell(stop), cell => cost_of(try land.get(cell)))
    from = leg.poses.last() else from
  }

  true
}

fn main() {
  // The compiler can't know this size, so it has to check the calls for any.
  size = Env.args().size + 4
  land = Surface<Tile>.filled(Shape.cube(size), Tile { height: 1.0, name: none, counts: Map() })
  if not tour(land, Pose(0, 1, 1), [Cell { face: 2, x: 1, y: 1 }], Set(), [1]) {
    panic("a cube with no walls has a route to every cell")
  }
}
