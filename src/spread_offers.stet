// The ways to reach cells that a spread has found, and has yet to try.

import ./pose { Cell }
import ./shape { Reach }

// One way to reach a cell, which may not be the best.
internal data Offer { cell: Cell, reach: Reach }

// This gives both the order of a spread's cells, and the winner among the offers for one cell.
internal fn is_taken_before(a: Offer, b: Offer) -> Bool { a.rank() < b.rank() }

fn Offer.rank(self) -> (Int, Int, Int, Int, Int, Int) {
  way_back = if @reach.way_back is some(heading) { Int(heading) } else { -1 }
  (@reach.total, @cell.face, @cell.y, @cell.x, @reach.nearest, way_back)
}

internal type Offers { heap: Heap<Offer> }
  claim is_heap(@heap.items(), is_taken_before)

internal fn Offers.new() -> Offers {
  claim every offer: Offer { not result.has(offer) }

  Offers { heap: Heap() }
}

internal fn Offers.size(self) -> Size { @heap.size }

internal spec fn Offers.has(self, offer: Offer) -> Bool { @heap.items().has(offer) }

internal fn Offers.push(edit self, offer: Offer) {
  claim every other: Offer { @has(other) == (other == offer or (old self).has(other)) }

  @heap.push(offer, is_taken_before)
}

internal inline fn Offers.pop(edit self) -> Offer? {
  spec before = old self
  claim if result is some(first) {
    before.has(first) and every other: Offer {
      (other == first or @has(other) == before.has(other))
        and not (before.has(other) and is_taken_before(other, first))
    }
  } else {
    every other: Offer { not before.has(other) }
  }

  @heap.pop(is_taken_before)
}
