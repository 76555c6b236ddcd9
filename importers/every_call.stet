// Calls each public function, and each generic one with several kinds of value. test/importers.sh
// releases this from another project.

import gluedgrids { Cell, Edge, Goal, Patch, Pose, Shape, Surface, Window }

// A release then refuses any loop in the package that it can't show to end.
must terminate

data Tile { height: F64, name: Text?, counts: Map<Text, Int> }
type Terrain = sea | land(u8)
unique type Deed { number: Int }

fn shapes(size: Int) -> List<Shape> {
  var own = Shape.new()
  face = own.add_face(size, size)
  own.glue(Edge(face, :north), Edge(face, :west), :flipped)
  own.resize(face, size + 1, size) catch refusal { Console.print("{refusal}") }
  own.resize(face, size + 1, size + 1)

  [
    own,
    Shape.sheet(size, 2),
    Shape.tube(size, 2),
    Shape.twisted_band(size, 2),
    Shape.torus(size, 2),
    Shape.klein_bottle(size, 2),
    Shape.box(size, 2, 3),
    Shape.cube(size),
  ]
}

fn use_shape(shape: Shape, pose: Pose, window: Window) {
  edge = Edge(pose.cell.face, pose.heading)
  Console.print("{(shape.face_count(), shape.has_face(edge.face), shape.has(pose.cell))}")
  Console.print("{(shape.width(0), shape.height(0), shape.length(edge), shape.seam(edge))}")
  Console.print("{(pose.turned_left(), pose.turned_right(), pose.turned_around())}")
  Console.print("{(shape.step(pose), shape.step_back(pose), shape.walk(pose, window.left))}")
  Console.print("{(shape.locate(pose, window.left, window.top), window.has(0, 0))}")

  var line = shape.line(pose)
  Console.print("{(line.next(), line.next())}")

  shape.each_cell(cell => Console.print("{cell}"))
  shape.neighborhood(pose, window).each((_, _, place) => Console.print("{place}"))
}

fn use_searches(shape: Shape, pose: Pose) {
  spread = shape.spread([pose.cell], cell => if cell.x == 0 { none } else { 2 }, budget: 5)
  Console.print("{(spread.cells(), spread.get(pose.cell), Goal.pose(pose).on_cell())}")

  if shape.route(pose, :pose(pose.turned_left()), _ => 1, turn_cost: 1, budget: 5) is some(route) {
    Console.print("{(route.moves, route.poses, route.total)}")
  }
}

// These calls don't need to copy a value.
fn use_values<T: Owned>(shape: Shape, cell: Cell, window: Window, make: fn() -> T) {
  var surface = Surface<T>.filled_by(shape, _ => make())
  surface.set(cell, make())
  edit known = surface.at(cell)
  known = make()
  if edit surface.get(cell) is some(value) { value = make() }
  Console.print("{surface.spread([cell], _ => 1).cells()}")
  Console.print("{surface.route(Pose { cell }, :cell(cell), _ => none) is none}")

  var patch = Patch<T>.filled_by(window, (_, _) => make())
  if edit patch.get(0, 0) is some(item) { item = make() }
  patch.each((x, y, _) => Console.print("{x}, {y}"))
  Console.print("{patch.map(_ => make()).window()}")
  Console.print(Patch<T>.from_text("ab", _ => make()).draw(_ => '#'))
}

fn use_copies<T: Owned + Copy>(shape: Shape, pose: Pose, window: Window, value: T) {
  use_values<T>(shape, pose.cell, window, () => value)

  var surface = Surface<T>.filled(shape, value)
  pattern = Patch<T?>.filled_by(window, (_, _) => some(value))
  surface.stamp(pose, pattern) catch misfit { Console.print("{misfit}") }
  Console.print("{surface.stamp_lossy(pose, pattern)}")
  Console.print(surface.cut_out(pose, window)
    .draw(seen => if seen is :value(_) { '#' } else { '?' }))
}

fn main() {
  // The compiler can't know this size, so it has to check the calls for any.
  size = Env.args().size + 2
  (pose, window) = (Pose(0, size - 1, 0), Window.around(size))
  for shape in shapes(size) {
    use_shape(shape, pose, window)
    use_searches(shape, pose)
    use_values<Deed>(shape, pose.cell, window, () => Deed { number: size })
    use_copies<F64>(shape, pose, window, 0.5)
    use_copies<Int?>(shape, pose, window, none)
    use_copies<Terrain>(shape, pose, window, :land(1))
    use_copies<Tile>(shape, pose, window, Tile { height: 0.5, name: none, counts: Map() })
  }
}
