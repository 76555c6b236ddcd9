// Says what a stamp has to do, for its claims. None of this runs. proofs/stamps.stet shows what a
// user then sees.

part of surface

// A pattern as it lies on a shape.
pub spec data Overlay<T: Owned> { shape: Shape, center: Pose, pattern: Patch<T?> }

// Returns none for a hole, or outside the pattern.
pub spec fn Overlay.item(self, x: Int, y: Int) -> T? { try @pattern.get(x, y) }

// Where the item at (x, y) falls, if there is one.
pub spec fn Overlay.place(self, x: Int, y: Int) -> Place? {
  if @item(x, y) is none or not @shape.has(@center.cell) { return none }
  @shape.locate(@center, x, y)
}

pub spec fn Overlay.target(self, x: Int, y: Int) -> Cell? {
  if @place(x, y) is some(:at(pose)) { pose.cell } else { none }
}

pub spec fn Overlay.covers(self, cell: Cell) -> Bool {
  any x: Int, y: Int { @target(x, y) == cell }
}

// Why the item at (x, y) doesn't fit. Returns none if it does, or if there's no item.
pub spec fn Overlay.problem(self, x: Int, y: Int) -> MisfitReason? {
  match try @place(x, y) {
    :outside => :outside
    :ambiguous(_) => :ambiguous
    :at(pose) => {
      is_taken = any a: Int, b: Int { is_earlier(a, b, x, y) and @target(a, b) == pose.cell }
      if is_taken { :overlap } else { none }
    }
  }
}

pub spec fn Overlay.own_cell(self, x: Int, y: Int) -> Cell? {
  if @problem(x, y) is none { @target(x, y) } else { none }
}

// Each item that fits is on its cell, and a cell that no item falls on is as it was.
pub spec fn Overlay.is_painted(self, before: Surface<T>, after: Surface<T>) -> Bool {
  has_items = every x: Int, y: Int {
    if @own_cell(x, y) is some(cell) { identical(after.get(cell), @item(x, y)) }
  }

  keeps_others = every cell: Cell {
    @covers(cell) or identical(after.get(cell), before.get(cell))
  }

  has_items and keeps_others and identical(after.shape, before.shape)
}

pub spec fn Overlay.is_first_misfit(self, misfit: Misfit) -> Bool {
  @problem(misfit.x, misfit.y) == misfit.reason and every x: Int, y: Int {
    if is_earlier(x, y, misfit.x, misfit.y) { @problem(x, y) is none }
  }
}

pub spec fn Overlay.are_all_misfits(self, misfits: [Misfit]) -> Bool {
  are_true = every misfit in misfits { @problem(misfit.x, misfit.y) == misfit.reason }
  are_complete = every x: Int, y: Int {
    if @problem(x, y) is some(reason) { misfits.has(Misfit { x, y, reason }) }
  }

  are_true and are_complete and are_row_by_row(misfits)
}

spec fn are_row_by_row(misfits: [Misfit]) -> Bool {
  every j in 0..misfits.size {
    every i in 0..j {
      is_earlier(misfits[i].x, misfits[i].y, misfits[j].x, misfits[j].y)
    }
  }
}
