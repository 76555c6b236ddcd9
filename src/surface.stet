// A value for each cell of a shape.

part stamps, stamp_rules, stamp_proofs, surface_searches

import ./patch { Patch, Window, is_earlier, ranks_go_row_by_row }
import ./pose { Cell, Pose }
import ./shape { Cost, Goal, Place, Route, Shape, Spread, Spreading, Total }

pub type Surface<T: Owned> { pub readonly shape: Shape, faces: List<Patch<T>> }
  claim @faces.size == @shape.face_count()
  claim every face, values in @faces { values.window() == window_of(@shape, face) }
  claim every method except [get, at] { identical(@shape, old @shape) }

fn window_of(shape: Shape, face: Int) -> Window {
  proved require shape.has_face(face)

  Window { left: 0, top: 0, right: shape.width(face) - 1, bottom: shape.height(face) - 1 }
}

pub fn Surface.filled<T: Owned + Copy>(take shape: Shape, value: T) -> Surface<T> {
  claim identical(result.shape, old shape)
  claim every cell: Cell {
    if result.shape.has(cell) { identical(result.get(cell), some(value)) }
  }

  Surface.filled_by(shape, _ => value)
}

// Calls `value_at` once for each cell. Like a List, it panics if memory can't hold the values.
pub fn Surface.filled_by(take shape: Shape, value_at: fn(Cell) -> T) -> Surface<T> {
  claim identical(result.shape, old shape)

  claim every cell: Cell {
    if result.shape.has(cell) { identical(result.get(cell), some(value_at(cell))) }
  }

  faces = List.filled_by(shape.face_count(), face => {
    Patch.filled_by(window_of(shape, face), (x, y) => value_at(Cell { face, x, y }))
  })

  Surface { shape, faces }
}

// Returns the value itself, which can be changed in place, or none if there's no such cell.
pub fn Surface.get(self, cell: Cell) -> edit T? { (try @faces.get(cell.face)).get(cell.x, cell.y) }

// Like `get`, for a cell that's known to be on the shape, such as one that a step reached.
pub fn Surface.at(self, cell: Cell) -> edit T {
  require @shape.has(cell)

  @get(cell) else panic("every cell of the shape has a value")
}

pub fn Surface.set(edit self, cell: Cell, take value: T) {
  require @shape.has(cell)

  claim identical(@get(cell), some(old value))
  claim every other: Cell {
    other == cell or identical(@get(other), (old self).get(other))
  }

  claim identical(@shape, old @shape)
  claim never panics

  edit place = @at(cell)
  place = value
}

// A copy of what a neighborhood has at one offset. `Shape.locate` says more about the place.
pub type Sample<T: Owned> = value(T) | outside | ambiguous

// Copies the values around a walker into a flat patch, where it's at (0, 0) and faces up.
pub fn Surface.cut_out<T: Owned + Copy>(self, center: Pose, window: Window) -> Patch<Sample<T>> {
  require @shape.has(center.cell)

  claim result.window() == window

  claim every x: Int, y: Int {
    if window.has(x, y) {
      match @shape.locate(center, x, y) {
        :at(pose) => result.get(x, y) is some(:value(value)) and identical(value, @at(pose.cell))
        :outside => result.get(x, y) is some(:outside)
        :ambiguous(_) => result.get(x, y) is some(:ambiguous)
      }
    }
  }

  claim never panics except [patch.too_large]

  // Release trick: `get` and a panic stand in for `at`. See RELEASE_TRICKS.md.
  Patch<Sample<T>>.filled_by(window, (x, y) => match @shape.locate(center, x, y) {
    :at(pose) => :value(@get(pose.cell) else panic("a located cell is on the shape"))
    :outside => :outside
    :ambiguous(_) => :ambiguous
  })
}
