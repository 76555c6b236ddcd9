// Paints flat patterns onto a surface. A pattern lies as a neighborhood does, with (0, 0) under the
// walker and its top ahead. Its items that are none are holes, which may fall anywhere.

part of surface

// An item overlaps if the pattern wraps around, so that an earlier item has the same cell.
pub type MisfitReason = outside | ambiguous | overlap

// An item of a pattern that has no cell of its own. x and y are its place in the pattern.
pub data Misfit { x: Int, y: Int, reason: MisfitReason }

Misfit is Shown {
  fn text(self) -> Text {
    problem = match @reason {
      :outside => "is past an open edge"
      :ambiguous => "is past a corner, where it has no single place"
      :overlap => "falls on the same cell as an earlier one"
    }

    "the pattern's item at ({@x}, {@y}) {problem}"
  }
}

// Paints the whole pattern, or else fails with the first item that doesn't fit and paints nothing.
pub fn Surface.stamp<T: Owned + Copy>(edit self, center: Pose, pattern: Patch<T?>) fails Misfit {
  require @shape.has(center.cell)

  claim if fails { identical(self, old self) }

  imprint = lay_out(@shape, center, pattern)
  if imprint.misfits.first() is some(misfit) { fail misfit }
  @paint(imprint.values)
}

// Paints the items that fit, and returns the others, row by row.
pub fn Surface.stamp_lossy<T: Owned + Copy>(
  edit self,
  center: Pose,
  pattern: Patch<T?>,
) -> List<Misfit> {
  require @shape.has(center.cell)

  imprint = lay_out(@shape, center, pattern)
  @paint(imprint.values)
  imprint.misfits
}

// What a stamp would do.
type Imprint<T: Owned> { values: Map<Cell, T>, misfits: List<Misfit> }

fn lay_out<T: Owned + Copy>(shape: Shape, center: Pose, pattern: Patch<T?>) -> Imprint<T> {
  require shape.has(center.cell)

  var values = Map<Cell, T>(), misfits = List<Misfit>()
  pattern.each((x, y, item) => {
    value = item else return
    match shape.locate(center, x, y) {
      :at(pose) if values.has(pose.cell) => misfits.push(Misfit { x, y, reason: :overlap })
      :at(pose) => values[pose.cell] = value
      :outside => misfits.push(Misfit { x, y, reason: :outside })
      :ambiguous(_) => misfits.push(Misfit { x, y, reason: :ambiguous })
    }
  })

  Imprint { values, misfits }
}

fn Surface.paint<T: Owned + Copy>(edit self, values: Map<Cell, T>) {
  for cell, value in values {
    edit place = @get(cell) else panic("a located cell is on the shape")
    place = value
  }
}
