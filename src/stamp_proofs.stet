// Why the code in stamps.stet keeps the rules in stamp_rules.stet. None of this runs.

part of surface

// These describe a stamp that has been laid out for the first `done` places of its pattern.
spec fn Overlay.has_first_values(self, done: Int, values: Map<Cell, T>) -> Bool {
  window = @pattern.window()
  has_cells = every cell: Cell {
    values.has(cell) == any x: Int, y: Int { window.rank(x, y) < done and @target(x, y) == cell }
  }

  has_cells and every x: Int, y: Int {
    if window.rank(x, y) < done and @own_cell(x, y) is some(cell) {
      identical(values.get(cell), @item(x, y))
    }
  }
}

spec fn Overlay.has_first_misfits(self, done: Int, misfits: [Misfit]) -> Bool {
  window = @pattern.window()
  are_true = every misfit in misfits {
    window.rank(misfit.x, misfit.y) < done and @problem(misfit.x, misfit.y) == misfit.reason
  }

  are_complete = every x: Int, y: Int {
    if window.rank(x, y) < done and @problem(x, y) is some(reason) {
      misfits.has(Misfit { x, y, reason })
    }
  }

  are_true and are_complete and are_row_by_row(misfits)
}
