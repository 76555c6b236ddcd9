// Goes through all of a shape's cells, in order.

part of shape

// Visits every cell, a face at a time and then row by row. It stops at the first call that fails.
pub fn Shape.each_cell<E>(self, visit: fn(Cell) fails E) fails E {
  claim before call_visit(cell, _) { @has(cell) and is_next_visit(self, cell) }
  claim if succeeds {
    is_next_visit(self, Cell { face: @face_count(), x: 0, y: 0 })
  }

  claim fails == call_visit failed _

  for number, face in @faces {
    invariant is_next_visit(self, Cell { face: number, x: 0, y: 0 })

    for y in 0..face.height {
      invariant is_next_visit(self, rolled_over(self, Cell { face: number, x: 0, y }))

      for x in 0..face.width {
        invariant is_next_visit(self, rolled_over(self, Cell { face: number, x, y }))

        call_visit(Cell { face: number, x, y }, visit)
      }
    }
  }
}

// Everything below is here for `each_cell`'s claims.

// A claim can't name a callback's calls, so they all have to go through here.
fn call_visit<E>(cell: Cell, visit: fn(Cell) fails E) fails E { visit(cell) }

// This is only here for its claims. `call_visit` can't tell one closure from another, so they show
// that it calls each just once, with the cell, and passes its failure on.
fn visit_once(cell: Cell, stops: Set<Cell>, edit seen: List<Cell>) fails Cell {
  claim seen == old seen + [cell]
  claim if stops.has(cell) { fails stop and stop == cell } else { succeeds }

  call_visit(cell, visited => {
    seen.push(visited)
    if stops.has(visited) { fail visited }
  })
}

// The cell is the first of all, or else follows the latest visit, which didn't fail.
spec fn is_next_visit(shape: Shape, cell: Cell) -> Bool {
  if call_visit called {
    last call_visit(previous, _) returned _
      and shape.has(previous)
      and cell == rolled_over(shape, Cell { ..previous, x: previous.x + 1 })
  } else {
    cell == Cell { face: 0, x: 0, y: 0 }
  }
}

// The end of a row is the start of the next, and the end of a face is the start of the next.
spec fn rolled_over(shape: Shape, cell: Cell) -> Cell {
  require shape.has_face(cell.face)

  Cell { face, x, y } = cell
  (column, row) = if x < shape.width(face) { (x, y) } else { (0, y + 1) }
  if row >= shape.height(face) { return Cell { face: face + 1, x: 0, y: 0 } }
  Cell { face, x: column, y: row }
}
