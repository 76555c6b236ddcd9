// Says what a spread has to be, for its claims. None of this runs. proofs/spreads.stet shows what
// that means for whole paths.

part of shape

// All of a spread's question but the costs.
pub spec data Spreading { shape: Shape, starts: [Cell], budget: Total }

// Each reached cell has the best of the ways to it, and a cell that has any way is reached.
pub spec fn Spreading.is_answer(self, cost_of: fn(Cell) -> Cost?, spread: Spread) -> Bool {
  are_ways = every cell: Cell {
    if spread.get(cell) is some(reach) {
      @shape.has(cell) and @is_way(cost_of, spread.reached, Offer { cell, reach })
    }
  }

  are_best = every way: Offer {
    if @is_way(cost_of, spread.reached, way) { is_matched(way, spread.reached) }
  }

  are_ways and are_best
}

// A way is a start, or else one step on from a reached cell, within the budget.
spec fn Spreading.is_way(
  self,
  cost_of: fn(Cell) -> Cost?,
  reached: Map<Cell, Reach>,
  way: Offer,
) -> Bool {
  @is_start(way)
    or (source(@shape, way) is some(cell)
      and reached.get(cell) is some(reach)
      and is_onward(cost_of, @budget, reach, way))
}

spec fn Spreading.is_start(self, way: Offer) -> Bool {
  way.reach.way_back is none and way.reach.total == 0 and @starts.get(way.reach.nearest) == way.cell
}

// The cell that the way back leads to.
spec fn source(shape: Shape, way: Offer) -> Cell? {
  opaque
  if not shape.has(way.cell) { return none }
  (try shape.step(Pose { cell: way.cell, heading: try way.reach.way_back })).cell
}

spec fn is_onward(cost_of: fn(Cell) -> Cost?, budget: Int, previous: Reach, way: Offer) -> Bool {
  cost_of(way.cell) is some(cost)
    and way.reach.total == previous.total + cost
    and way.reach.total <= budget
    and way.reach.nearest == previous.nearest
}

// The cell has been reached by that way, or by a better one.
spec fn is_matched(way: Offer, reached: Map<Cell, Reach>) -> Bool {
  reached.get(way.cell) is some(reach) and not is_taken_before(way, Offer { cell: way.cell, reach })
}

spec fn is_in_order(reached: Map<Cell, Reach>) -> Bool {
  entries = reached.entry_list()
  every j in 0..entries.size {
    every i in 0..j {
      is_listed_before(
        entries[i].key,
        entries[i].value.total,
        entries[j].key,
        entries[j].value.total,
      )
    }
  }
}

pub spec fn is_listed_before(a: Cell, a_total: Int, b: Cell, b_total: Int) -> Bool {
  (a_total, a.face, a.y, a.x) < (b_total, b.face, b.y, b.x)
}
