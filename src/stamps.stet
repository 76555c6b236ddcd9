// Paints flat patterns onto a surface. A pattern lies as a neighborhood does, with (0, 0) under the
// walker and its top ahead. Its items that are none are holes, which may fall anywhere.

part of surface

// An item overlaps if the pattern wraps around, so that an earlier item has the same cell.
pub type MisfitReason = outside | ambiguous | overlap

// An item of a pattern that has no cell of its own. x and y are its place in the pattern.
pub data Misfit { x: Int, y: Int, reason: MisfitReason }

Misfit is Shown {
  fn text(self) -> Text {
    problem = match @reason {
      :outside => "is past an open edge"
      :ambiguous => "is past a corner, where it has no single place"
      :overlap => "falls on the same cell as an earlier one"
    }

    "the pattern's item at ({@x}, {@y}) {problem}"
  }
}

// Paints the whole pattern, or else fails with the first item that doesn't fit and paints nothing.
pub fn Surface.stamp<T: Owned + Copy>(edit self, center: Pose, pattern: Patch<T?>) fails Misfit {
  require @shape.has(center.cell)

  spec overlay = Overlay { shape: old @shape, center, pattern }
  claim succeeds == every x: Int, y: Int { overlay.problem(x, y) is none }
  claim if succeeds { overlay.is_painted(old self, self) }
  claim if fails misfit { overlay.is_first_misfit(misfit) }
  claim if fails { identical(self, old self) }
  claim never panics

  imprint = lay_out(@shape, center, pattern)
  if imprint.misfits.first() is some(misfit) {
    prove overlay.problem(misfit.x, misfit.y) == misfit.reason
    fail misfit
  }

  @paint(imprint.values)
}

// Paints the items that fit, and returns the others, row by row.
pub fn Surface.stamp_lossy<T: Owned + Copy>(
  edit self,
  center: Pose,
  pattern: Patch<T?>,
) -> List<Misfit> {
  require @shape.has(center.cell)

  spec overlay = Overlay { shape: old @shape, center, pattern }
  claim overlay.is_painted(old self, self)
  claim overlay.are_all_misfits(result)
  claim never panics

  imprint = lay_out(@shape, center, pattern)
  @paint(imprint.values)
  imprint.misfits
}

// What a stamp would do.
type Imprint<T: Owned> { values: Map<Cell, T>, misfits: List<Misfit> }

fn lay_out<T: Owned + Copy>(shape: Shape, center: Pose, pattern: Patch<T?>) -> Imprint<T> {
  require shape.has(center.cell)

  spec overlay = Overlay { shape, center, pattern }
  claim never panics
  claim overlay.are_all_misfits(result.misfits)
  claim every cell, _ in result.values { shape.has(cell) }
  claim every cell: Cell { result.values.has(cell) == overlay.covers(cell) }
  claim every x: Int, y: Int {
    if overlay.own_cell(x, y) is some(cell) {
      identical(result.values.get(cell), overlay.item(x, y))
    }
  }

  var values = Map<Cell, T>(), misfits = List<Misfit>()
  spec var done = 0  // How many of the pattern's places have been visited.
  pattern.each((x, y, item) => {
    invariant overlay.has_first_values(done, values)
    invariant overlay.has_first_misfits(done, misfits)

    prove identical(overlay.item(x, y), item) and pattern.window().rank(x, y) == done
    proof ranks_go_row_by_row(pattern.window(), x, y)
    prove if overlay.target(x, y) is some(cell) {
      (overlay.problem(x, y) == :overlap) == values.has(cell)
    }

    spec done += 1

    value = item else return
    match shape.locate(center, x, y) {
      :at(pose) if values.has(pose.cell) => misfits.push(Misfit { x, y, reason: :overlap })
      :at(pose) => values[pose.cell] = value
      :outside => misfits.push(Misfit { x, y, reason: :outside })
      :ambiguous(_) => misfits.push(Misfit { x, y, reason: :ambiguous })
    }
  })

  Imprint { values, misfits }
}

fn Surface.paint<T: Owned + Copy>(edit self, values: Map<Cell, T>) {
  proved require every cell, _ in values { @shape.has(cell) }

  claim never panics
  claim every cell: Cell {
    identical(@get(cell), if values.has(cell) { values.get(cell) } else { (old self).get(cell) })
  }

  for cell, value in values {
    invariant every other: Cell {
      is_done = values.has(other) and not _rest.has(other)
      identical(@get(other), if is_done { values.get(other) } else { (old self).get(other) })
    }

    // Release trick: `get` and a panic stand in for `at`. See RELEASE_TRICKS.md.
    edit place = @get(cell) else panic("a located cell is on the shape")
    place = value
  }
}
