// Laws about the values that a surface or a patch holds.

part of proved

pub proof fn a_patch_fills_its_window<T: Owned>(patch: Patch<T>) {
  spec window = patch.window()
  claim every x: Int, y: Int {
    (patch.get(x, y) is not none)
      == (window.left <= x <= window.right and window.top <= y <= window.bottom)
  }
}

pub proof fn just_the_shapes_cells_have_values<T: Owned>(surface: Surface<T>, cell: Cell) {
  claim (surface.get(cell) is not none) == surface.shape.has(cell)
  claim if surface.shape.has(cell) { identical(surface.get(cell), some(surface.at(cell))) }
}

pub fn write_through_at<T: Owned + Copy>(edit surface: Surface<T>, cell: Cell, value: T) {
  require surface.shape.has(cell)

  claim is_written(old surface, surface, cell, value)
  claim never panics

  edit place = surface.at(cell)
  place = value
}

pub fn write_through_get<T: Owned + Copy>(edit surface: Surface<T>, cell: Cell, value: T) {
  claim if surface.shape.has(cell) {
    is_written(old surface, surface, cell, value)
  } else {
    identical(surface, old surface)
  }

  if edit surface.get(cell) is some(place) { place = value }
}

// The cell has that value, and nothing else has changed.
spec fn is_written<T: Owned>(before: Surface<T>, after: Surface<T>, cell: Cell, value: T) -> Bool {
  identical(after.shape, before.shape)
    and identical(after.get(cell), some(value))
    and every other: Cell {
      other == cell or identical(after.get(other), before.get(other))
    }
}

pub fn write_to_patch<T: Owned + Copy>(edit patch: Patch<T>, x: Int, y: Int, value: T) {
  claim patch.window() == (old patch).window()
  claim if patch.window().has(x, y) { identical(patch.get(x, y), some(value)) }
  claim every column: Int, row: Int {
    (column, row) == (x, y) or identical(patch.get(column, row), (old patch).get(column, row))
  }

  if edit patch.get(x, y) is some(place) { place = value }
}

// A user's type may own memory, or have parts that `==` doesn't compare exactly. These calls have
// the generic code proved for such a type. test/any_value_type.sh has it proved for an unknown one.
pub data Tile { height: F64, name: Text?, counts: Map<Text, Int> }

pub fn use_tiles(edit surface: Surface<Tile>, center: Pose, tile: Tile, pattern: Patch<Tile?>) {
  require surface.shape.has(center.cell)

  surface.set(center.cell, tile)
  write_through_at(edit surface, center.cell, tile)
  write_through_get(edit surface, center.cell, tile)
  _ = surface.stamp_lossy(center, pattern)
  _ = stamp_then_cut_out(edit surface, center, pattern)
}
