// A claim about a result says nothing of a call that panics, or that a new `require` turns away.
// These make the calls as a user would, so they rule out both.

part of proved

pub fn build_anything(
  edit shape: Shape,
  face: Int,
  width: Length,
  height: Length,
  a: Edge,
  b: Edge,
  joint: Joint,
) {
  claim never panics

  shape.glue(a, b, joint) catch _ {}
  shape.resize(face, width, height) catch _ {}
  _ = shape.add_face(width, height)
}

pub fn ask_about_anything<T: Owned + Copy>(
  surface: Surface<T>,
  patch: Patch<T>,
  cell: Cell,
  edge: Edge,
) {
  claim never panics

  _ = surface.shape.has(cell)
  _ = surface.shape.seam(edge)
  _ = surface.get(cell)
  _ = patch.get(cell.x, cell.y)
  surface.shape.each_cell(_ => {})
}

pub fn look_through_any_window<T: Owned + Copy>(surface: Surface<T>, center: Pose, window: Window) {
  require surface.shape.has(center.cell)
  require window.right - window.left < Size.largest()
    and window.bottom - window.top < Size.largest()
  require (window.right - window.left + 1) * (window.bottom - window.top + 1) <= Size.largest()

  claim never panics

  _ = surface.shape.neighborhood(center, window)
  _ = surface.cut_out(center, window)
}

pub fn fill_any_shape<T: Owned + Copy>(shape: Shape, value: T) {
  require every face in 0..shape.face_count() {
    shape.width(face) * shape.height(face) <= Size.largest()
  }

  claim never panics

  _ = Surface<T>.filled(shape, value)
}

// The costs may be any, and a cell that has none is a wall.
pub fn spread_anywhere(shape: Shape, starts: [Cell], costs: Map<Cell, Cost>, budget: Total) {
  require every start in starts { shape.has(start) }

  claim never panics
  claim terminates

  _ = shape.spread(starts, cell => try costs.get(cell), budget).cells()
}

pub fn route_anywhere(
  shape: Shape,
  from: Pose,
  goal: Goal,
  costs: Map<Cell, Cost>,
  turn_cost: Total,
  budget: Total,
) {
  require shape.has(from.cell) and shape.has(goal.on_cell())

  claim never panics
  claim terminates

  _ = shape.route(from, goal, cell => try costs.get(cell), turn_cost, budget)
}
