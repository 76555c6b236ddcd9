// A claim about a result says nothing of a call that panics, or that a new `require` turns away.
// These make the calls as a user would, so they rule out both.

part of proved

pub fn build_anything(
  edit shape: Shape,
  width: Length,
  height: Length,
  a: Edge,
  b: Edge,
  joint: Joint,
) {
  claim never panics

  shape.glue(a, b, joint) catch _ {}
  _ = shape.add_face(width, height)
}

pub fn ask_about_anything(surface: Surface<Tile>, patch: Patch<Tile>, cell: Cell, edge: Edge) {
  claim never panics

  _ = surface.shape.has(cell)
  _ = surface.shape.seam(edge)
  _ = surface.get(cell)
  _ = patch.get(cell.x, cell.y)
  surface.shape.each_cell(_ => {})
}

pub fn look_through_any_window(surface: Surface<Tile>, center: Pose, window: Window) {
  require surface.shape.has(center.cell)
  proved require fits_in_a_list(window.right - window.left + 1, window.bottom - window.top + 1)

  claim never panics

  _ = surface.shape.neighborhood(center, window)
  _ = surface.cut_out(center, window)
}

pub fn fill_any_shape(shape: Shape, tile: Tile) {
  proved require every face in 0..shape.face_count() {
    fits_in_a_list(shape.width(face), shape.height(face))
  }

  claim never panics

  _ = Surface<Tile>.filled(shape, tile)
}

spec fn fits_in_a_list(width: Int, height: Int) -> Bool { width * height <= 1 << 56 }
