// Distances from a list of starting cells, found by Dijkstra's algorithm.

part of shape

// How a spread came to a cell. `nearest` is a position in its list of starts. `way_back` is the
// heading whose step leads to the previous cell, and is none on a start.
pub data Reach { total: Total, nearest: Size, way_back: Direction? }

// The map has its cells in the order that they're listed.
pub type Spread { reached: Map<Cell, Reach> }
  claim is_in_order(@reached)

// Returns none if the cell wasn't reached, or isn't on the shape.
pub fn Spread.get(self, cell: Cell) -> Reach? { try @reached.get(cell) }

// Lists the reached cells by total, and then by face, row and column.
pub fn Spread.cells(self) -> List<Cell> {
  claim every cell: Cell { result.has(cell) == (@get(cell) is not none) }
  claim every j in 0..result.size {
    every i in 0..j {
      @get(result[i]) is some(a)
        and @get(result[j]) is some(b)
        and is_listed_before(result[i], a.total, result[j], b.total)
    }
  }

  @reached.keys()
}

// Finds the least total from any start to each cell within the budget. A start isn't paid for, and
// may be on a wall. Ties go to the earlier start, and then to north, east, south and west.
pub fn Shape.spread(
  self,
  starts: [Cell],
  cost_of: pure fn(Cell) -> Cost?,
  budget: Total = Int.max_value(),
) -> Spread {
  spec question = Spreading { shape: self, starts, budget }
  claim question.is_answer(cost_of, result)

  var reached = Map<Cell, Reach>(), offers = Offers()
  for nearest, cell in starts {
    invariant every i in 0..nearest { @has(starts[i]) }
    invariant every offer: Offer {
      offers.has(offer) == (question.is_start(offer) and offer.reach.nearest < nearest)
    }

    if not @has(cell) { panic("a start isn't on the shape") }
    check_cost(cell, cost_of)
    offers.push(Offer { cell, reach: Reach { total: 0, nearest, way_back: none } })
  }

  // Every step costs something, so all of a cell's cheapest offers are made before one is taken.
  loop {
    invariant question.is_under_way(cost_of, reached, offers) and is_in_order(reached)
    decreases (Int.max_value() - reached.size, offers.size())

    offer = offers.pop() else return Spread { reached }

    // Release trick: going by the size shows that this loop ends. See RELEASE_TRICKS.md.
    known = reached.size
    _ = reached.position_or_insert(offer.cell, offer.reach)
    if reached.size > known {
      @offer_neighbors(offer, reached, cost_of, budget, edit offers)
    }
  }
}

fn Shape.offer_neighbors(
  self,
  from: Offer,
  reached: Map<Cell, Reach>,
  cost_of: pure fn(Cell) -> Cost?,
  budget: Total,
  edit offers: Offers,
) {
  proved require @has(from.cell)

  claim every offer: Offer {
    is_new = source(self, offer) == from.cell
      and not reached.has(offer.cell)
      and is_onward(cost_of, budget, from.reach, offer)
    offers.has(offer) == (is_new or (old offers).has(offer))
  }

  for done, heading in Direction.all {
    invariant every offer: Offer {
      is_new = source(self, offer) == from.cell
        and not reached.has(offer.cell)
        and is_onward(cost_of, budget, from.reach, offer)
      offers.has(offer) == ((is_new and exit_to(self, offer) < done) or (old offers).has(offer))
    }

    proof steps_find_their_source(self, from.cell, heading)
    to = @search_step(Pose { cell: from.cell, heading }) else continue
    if reached.has(to.cell) { continue }
    cost = cost_of(to.cell) else continue
    if cost > budget - from.reach.total { continue }
    reach = Reach { ..from.reach, total: from.reach.total + cost, way_back: to.heading.opposite }
    offers.push(Offer { cell: to.cell, reach })
  }
}
