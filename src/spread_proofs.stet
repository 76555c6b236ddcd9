// Why the search in spreads.stet keeps the rules in spread_rules.stet. None of this runs.

part of shape

// This holds each time that the search is about to take an offer.
spec fn Spreading.is_under_way(
  self,
  cost_of: fn(Cell) -> Cost?,
  reached: Map<Cell, Reach>,
  offers: Offers,
) -> Bool {
  opaque
  are_reached_ways = every cell: Cell {
    if reached.get(cell) is some(reach) {
      @shape.has(cell) and @is_way(cost_of, reached, Offer { cell, reach })
    }
  }

  are_offers_ways = every offer: Offer {
    if offers.has(offer) { @shape.has(offer.cell) and @is_way(cost_of, reached, offer) }
  }

  is_none_lost = every way: Offer {
    if @is_way(cost_of, reached, way) { offers.has(way) or is_matched(way, reached) }
  }

  are_offers_later = every offer: Offer, cell: Cell {
    if offers.has(offer) and reached.get(cell) is some(reach) {
      not is_taken_before(offer, Offer { cell, reach })
    }
  }

  are_reached_ways and are_offers_ways and is_none_lost and are_offers_later
}

// The position in `Direction.all` of the heading by which a way left its source.
spec fn exit_to(shape: Shape, way: Offer) -> Int {
  opaque

  claim 0 <= result < 4

  if shape.has(way.cell)
      and way.reach.way_back is some(heading)
      and shape.step(Pose { cell: way.cell, heading }) is some(back) {
    Int(back.heading.opposite)
  } else {
    0
  }
}

proof fn steps_find_their_source(shape: Shape, cell: Cell, heading: Direction) {
  require shape.has(cell)

  claim every way: Offer {
    (source(shape, way) == cell and exit_to(shape, way) == Int(heading))
      == (shape.step(Pose { cell, heading }) is some(to)
        and way.cell == to.cell
        and way.reach.way_back == to.heading.opposite)
  }
}

// Lets other modules' proofs name the way that they have in mind.
pub proof fn way_is_matched(
  question: Spreading,
  cost_of: fn(Cell) -> Cost?,
  spread: Spread,
  cell: Cell,
  reach: Reach,
) {
  require question.is_answer(cost_of, spread)

  spec way = Offer { cell, reach }
  claim if question.is_way(cost_of, spread.reached, way) { is_matched(way, spread.reached) }
}
