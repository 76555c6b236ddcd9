// Flat views of the cells around a walker. In them the walker is at (0, 0) and faces up, so
// "across" is toward its right hand and "down" is behind it.

part of shape

// What lies at an offset from a walker. The pose in `at` faces up in the flat view, so it says how
// the face there is turned or mirrored. `outside` is where both paths cross an open edge.
pub type Place = at(Pose) | outside | ambiguous(Routes)

// Where the two paths to an offset end. One that crosses an open edge ends at none. Despite its
// name, this has nothing to do with a `Route`, which is what a search finds.
pub data Routes { across_then_down: Pose?, down_then_across: Pose? }

// Goes across and then down, and also down and then across. The place is ambiguous unless both end
// on the same cell, facing the same way and with the same handedness.
pub fn Shape.locate(self, center: Pose, across: Int, down: Int) -> Place {
  require @has(center.cell)

  claim if result is :at(pose) { @has(pose.cell) }
  claim is_right_place(self, center, across, down, result)
  claim never panics
  claim terminates

  // Most offsets stay on the walker's face, where the paths can't disagree.
  if @on_same_face(center, across, down) is some(pose) { return :at(pose) }

  ends = Routes {
    across_then_down: @across_then_down(center, across, down),
    down_then_across: @down_then_across(center, across, down),
  }

  if ends.across_then_down != ends.down_then_across { return :ambiguous(ends) }
  if ends.across_then_down is some(pose) { :at(pose) } else { :outside }
}

// Locates every offset in the window.
pub fn Shape.neighborhood(self, center: Pose, window: Window) -> Patch<Place> {
  require @has(center.cell)

  claim result.window() == window

  claim every x: Int, y: Int {
    if window.has(x, y) { result.get(x, y) == @locate(center, x, y) }
  }

  Patch.filled_by(window, (x, y) => @locate(center, x, y))
}

fn Shape.on_same_face(self, center: Pose, across: Int, down: Int) -> Pose? {
  proved require @has(center.cell)

  claim if result is some(pose) { is_right_place(self, center, across, down, :at(pose)) }

  sideways = if center.is_mirrored { -i128(across) } else { i128(across) }
  back = i128(down)
  (dx, dy) = match center.heading {
    :north => (sideways, back)
    :east => (-back, sideways)
    :south => (-sideways, -back)
    :west => (back, -sideways)
  }

  cell = Cell {
    ..center.cell,
    x: try Int.of(dx + center.cell.x),
    y: try Int.of(dy + center.cell.y),
  }

  if not @has(cell) { return none }

  proof face_is_flat(self, center, Pose { ..center, cell }, across, down)
  Pose { ..center, cell }
}

fn Shape.across_then_down(self, from: Pose, across: Int, down: Int) -> Pose? {
  proved require @has(from.cell)

  @go_down(try @go_across(from, across), down)
}

fn Shape.down_then_across(self, from: Pose, across: Int, down: Int) -> Pose? {
  proved require @has(from.cell)

  @go_across(try @go_down(from, down), across)
}

fn Shape.go_across(self, from: Pose, steps: Int) -> Pose? {
  proved require @has(from.cell)

  (try @walk(from.turned_right(), steps)).turned_left()
}

fn Shape.go_down(self, from: Pose, steps: Int) -> Pose? {
  proved require @has(from.cell)

  (try @walk(from.turned_around(), steps)).turned_around()
}

// The rule for a place, in terms of single steps.
pub spec fn is_right_place(
  shape: Shape,
  center: Pose,
  across: Int,
  down: Int,
  place: Place,
) -> Bool {
  first = backed(shape, sidestepped(shape, center, across), down)
  second = sidestepped(shape, backed(shape, center, down), across)
  match place {
    :at(pose) => first == pose and second == pose
    :outside => first is none and second is none
    :ambiguous(ends) =>
      first != second and ends.across_then_down == first and ends.down_then_across == second
  }
}

spec fn sidestepped(shape: Shape, from: Pose?, steps: Int) -> Pose? {
  (try walked(shape, (try from).turned_right(), steps)).turned_left()
}

spec fn backed(shape: Shape, from: Pose?, steps: Int) -> Pose? { walked(shape, try from, -steps) }

// Whether `to` is at that offset from `from`, on one face and with no turn.
spec fn is_offset_by(from: Pose, to: Pose, across: Int, down: Int) -> Bool {
  sideways = if from.is_mirrored { -across } else { across }
  (dx, dy) = (to.cell.x - from.cell.x, to.cell.y - from.cell.y)
  to.cell.face == from.cell.face
    and to.heading == from.heading
    and to.is_mirrored == from.is_mirrored
    and match from.heading {
      :north => dx == sideways and dy == down
      :east => dx == -down and dy == sideways
      :south => dx == -sideways and dy == -down
      :west => dx == down and dy == -sideways
    }
}

proof fn face_is_flat(shape: Shape, from: Pose, to: Pose, across: Int, down: Int) {
  require shape.has(from.cell) and shape.has(to.cell) and is_offset_by(from, to, across, down)

  claim is_right_place(shape, from, across, down, :at(to))

  spec in_row = Pose { ..from, cell: Cell { ..from.cell, x: to.cell.x } }
  spec in_column = Pose { ..from, cell: Cell { ..from.cell, y: to.cell.y } }
  spec is_upright = from.heading is :north | :south
  spec beside = if is_upright { in_row } else { in_column }
  spec behind = if is_upright { in_column } else { in_row }
  walks_on_face(shape, from.turned_right(), beside.turned_right(), across)
  walks_on_face(shape, beside, to, -down)
  walks_on_face(shape, from, behind, -down)
  walks_on_face(shape, behind.turned_right(), to.turned_right(), across)
}

proof fn walks_on_face(shape: Shape, from: Pose, to: Pose, steps: Int) {
  require shape.has(from.cell) and shape.has(to.cell) and is_offset_by(from, to, 0, -steps)

  claim walked(shape, from, steps) == to

  // A walk backward is a walk forward after turning around.
  if steps >= 0 {
    crosses_face(shape, from, steps)
  } else {
    crosses_face(shape, from.turned_around(), -steps)
  }
}
