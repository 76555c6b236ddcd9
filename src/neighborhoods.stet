// Flat views of the cells around a walker. In them the walker is at (0, 0) and faces up, so
// "across" is toward its right hand and "down" is behind it.

part of shape

// What lies at an offset from a walker. The pose in `at` faces up in the flat view, so it says how
// the face there is turned or mirrored. `outside` is where both routes cross an open edge.
pub type Place = at(Pose) | outside | ambiguous(Routes)

// Where the two routes to an offset end. One that crosses an open edge ends at none.
pub data Routes { across_then_down: Pose?, down_then_across: Pose? }

// Goes across and then down, and also down and then across. The place is ambiguous unless both end
// on the same cell, facing the same way and with the same handedness.
pub fn Shape.locate(self, center: Pose, across: Int, down: Int) -> Place {
  require @has(center.cell)

  claim if result is :at(pose) { @has(pose.cell) }
  claim is_right_place(self, center, across, down, result)

  routes = Routes {
    across_then_down: @across_then_down(center, across, down),
    down_then_across: @down_then_across(center, across, down),
  }

  if routes.across_then_down != routes.down_then_across { return :ambiguous(routes) }
  if routes.across_then_down is some(pose) { :at(pose) } else { :outside }
}

// Locates every offset in the window.
pub fn Shape.neighborhood(self, center: Pose, window: Window) -> Patch<Place> {
  require @has(center.cell)

  claim result.window() == window

  claim every x: Int, y: Int {
    if window.has(x, y) { result.get(x, y) == @locate(center, x, y) }
  }

  Patch.filled_by(window, (x, y) => @locate(center, x, y))
}

fn Shape.across_then_down(self, from: Pose, across: Int, down: Int) -> Pose? {
  proved require @has(from.cell)

  @go_down(try @go_across(from, across), down)
}

fn Shape.down_then_across(self, from: Pose, across: Int, down: Int) -> Pose? {
  proved require @has(from.cell)

  @go_across(try @go_down(from, down), across)
}

fn Shape.go_across(self, from: Pose, steps: Int) -> Pose? {
  proved require @has(from.cell)

  (try @walk(from.turned_right(), steps)).turned_left()
}

fn Shape.go_down(self, from: Pose, steps: Int) -> Pose? {
  proved require @has(from.cell)

  (try @walk(from.turned_around(), steps)).turned_around()
}

// The rule for a place, in terms of single steps.
pub spec fn is_right_place(
  shape: Shape,
  center: Pose,
  across: Int,
  down: Int,
  place: Place,
) -> Bool {
  first = backed(shape, sidestepped(shape, center, across), down)
  second = sidestepped(shape, backed(shape, center, down), across)
  match place {
    :at(pose) => first == pose and second == pose
    :outside => first is none and second is none
    :ambiguous(routes) =>
      first != second and routes.across_then_down == first and routes.down_then_across == second
  }
}

spec fn sidestepped(shape: Shape, from: Pose?, steps: Int) -> Pose? {
  (try walked(shape, (try from).turned_right(), steps)).turned_left()
}

spec fn backed(shape: Shape, from: Pose?, steps: Int) -> Pose? { walked(shape, try from, -steps) }
