// Finds out that a goal is shut in, by flooding the cells around it until walls and open edges stop
// that. A flood pays no heed to costs, turns or handedness, so it can only rule a route out.

part of shape

// A route search floods one cell for this many poses, of which a cell has four or eight. With more,
// it would waste less on a goal that's in reach, and take longer to refuse an island.
const poses_per_flooded_cell = 16

// The goal's cell, and the neighbors of each open cell among the first `done`. So it has the walls
// around an island too, since a walker may start on one.
data Flood { cells: Set<Cell>, done: Size }

fn Trip.new_flood(self) -> Flood { Flood { cells: Set.of([@goal.on_cell()]), done: 0 } }

// Floods on from one more cell, unless the flood has come to the walker.
fn Trip.widen(self, edit flood: Flood, cost_of: pure fn(Cell) -> Cost?) {
  proved require @is_flooding(cost_of, flood)

  claim @is_flooding(cost_of, flood)

  if flood.done >= flood.cells.size or flood.cells.has(@from.cell) { return }

  cell = flood.cells.key_at(flood.done)
  flood.done += 1
  proof steps_come_from_neighbors(self, cost_of, cell)
  if cost_of(cell) is none { return }
  for done, heading in Direction.all {
    invariant (old flood).cells.keys().is_prefix_of(flood.cells.keys())
    invariant every other: Cell {
      if flood.cells.has(other) { @shape.has(other) }
    }

    invariant every tried: Direction {
      if Int(tried) < done and @shape.step(Pose { cell, heading: tried }) is some(to) {
        flood.cells.has(to.cell)
      }
    }

    to = @shape.search_step(Pose { cell, heading }) else continue
    flood.cells.add(to.cell)
  }
}

// The flood can go no further, and hasn't come to the walker.
fn Trip.is_shut_off(self, flood: Flood) -> Bool {
  flood.done == flood.cells.size and not flood.cells.has(@from.cell)
}
