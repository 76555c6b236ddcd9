// Distances from a list of starting cells, found by Dijkstra's algorithm.

part of shape

// What it costs to step into a cell. Where a search asks for one, none is a wall.
pub type Cost = Int where it >= 1

// A sum of costs, or a limit on one.
pub type Total = Int where it >= 0

// How a spread came to a cell. `nearest` is a position in its list of starts. `way_back` is the
// heading whose step leads to the previous cell, and is none on a start.
pub data Reach { total: Total, nearest: Size, way_back: Direction? }

// The map has its cells in the order that they're listed.
pub type Spread { reached: Map<Cell, Reach> }

// Returns none if the cell wasn't reached, or isn't on the shape.
pub fn Spread.get(self, cell: Cell) -> Reach? { try @reached.get(cell) }

// Lists the reached cells by total, and then by face, row and column.
pub fn Spread.cells(self) -> List<Cell> { @reached.keys() }

// Finds the least total from any start to each cell within the budget. A start isn't paid for, and
// may be on a wall. Ties go to the earlier start, and then to north, east, south and west.
pub fn Shape.spread(
  self,
  starts: [Cell],
  cost_of: pure fn(Cell) -> Cost?,
  budget: Total = Int.max_value(),
) -> Spread {
  var reached = Map<Cell, Reach>(), offers = Offers()
  for nearest, cell in starts {
    if not @has(cell) { panic("a start isn't on the shape") }
    offers.push(Offer { cell, reach: Reach { total: 0, nearest, way_back: none } })
  }

  // Every step costs something, so all of a cell's cheapest offers are made before one is taken.
  while offers.pop() is some(offer) {
    decreases (Int.max_value() - reached.size, offers.size())

    Offer { cell, reach } = offer

    // Going by the size lets an importer's release see that this loop ends, without our claims.
    known = reached.size
    _ = reached.position_or_insert(cell, reach)
    if reached.size == known { continue }

    for heading in Direction.all {
      to = @search_step(Pose { cell, heading }) else continue
      if reached.has(to.cell) { continue }
      cost = cost_of(to.cell) else continue
      if cost > budget - reach.total { continue }
      onward = Reach { ..reach, total: reach.total + cost, way_back: to.heading.opposite }
      offers.push(Offer { cell: to.cell, reach: onward })
    }
  }

  Spread { reached }
}

// An importer's release would refuse `step` in a search, since it takes a claim to meet its
// `require`.
fn Shape.search_step(self, from: Pose) -> Pose? {
  if not @has(from.cell) { panic("a search stays on the shape") }
  @step(from)
}
