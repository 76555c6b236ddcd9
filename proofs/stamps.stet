// What a user sees of a stamp, stated without the rule that its own claims use.

part of proved

// Looking from where it was stamped, every item of the pattern is there. So none was skipped, and
// none was painted over by another.
pub fn stamp_then_cut_out<T: Owned + Copy>(
  edit surface: Surface<T>,
  center: Pose,
  pattern: Patch<T?>,
) -> Patch<Sample<T>> fails Misfit {
  require surface.shape.has(center.cell)

  claim every x: Int, y: Int {
    if succeeds and pattern.get(x, y) is some(some(item)) {
      result.get(x, y) is some(:value(seen)) and identical(seen, item)
    }
  }

  surface.stamp(center, pattern)
  surface.cut_out(center, pattern.window())
}

// A pattern that stays on the walker's face is never refused. It lands where its x and y say, and
// no other cell changes. Here the walker faces north, and isn't mirrored.
pub fn stamp_on_one_face<T: Owned + Copy>(
  edit surface: Surface<T>,
  center: Cell,
  pattern: Patch<T?>,
) fails Misfit {
  require surface.shape.has(center)
  require center.x + pattern.window().left >= 0 and center.y + pattern.window().top >= 0
  require center.x + pattern.window().right < surface.shape.width(center.face)
  require center.y + pattern.window().bottom < surface.shape.height(center.face)

  claim succeeds
  claim every cell: Cell {
    if surface.shape.has(cell) {
      if cell.face == center.face
          and pattern.get(cell.x - center.x, cell.y - center.y) is some(some(item)) {
        identical(surface.get(cell), some(item))
      } else {
        identical(surface.get(cell), (old surface).get(cell))
      }
    }
  }

  spec overlay = Overlay { shape: surface.shape, center: Pose { cell: center }, pattern }
  prove every x: Int, y: Int {
    if overlay.item(x, y) is not none {
      overlay.place(x, y) == :at(Pose(center.face, center.x + x, center.y + y))
    }
  }

  surface.stamp(Pose { cell: center }, pattern)
}
