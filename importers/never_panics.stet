// Functions that state that they never panic. test/importers.sh releases this from another project,
// which has to prove that for itself. Between them they make each call that README.md says never
// panics.

import gluedgrids {
  BoxFace, Cell, Cost, Edge, Goal, Length, Patch, Pose, Shape, Surface, Total, Window,
}

fn distance(shape: Shape, from: Pose, to: Cell) -> Int {
  claim never panics

  if not shape.has(from.cell) or not shape.has(to) { return 0 }
  shape.route(from, :cell(to), _ => 1, budget: 30)?.total else -1
}

table cost_of(symbol: Char) -> Cost? {
  '#'  => none
  '^'  => 3
  else => 1
}

fn distance_over(land: Surface<Char>, from: Pose, to: Cell) -> Int {
  claim never panics

  if not land.shape.has(from.cell) or not land.shape.has(to) { return 0 }
  land.route(from, :cell(to), cost_of, budget: 30)?.total else -1
}

// All of a search's arguments but the costs.
data Search { from: Pose, goal: Goal, turn_cost: Total, budget: Total }

fn search_shape(shape: Shape, search: Search, costs: Map<Cell, Cost>) {
  claim never panics

  Search { from, goal, turn_cost, budget } = search
  if not shape.has(from.cell) or not shape.has(goal.on_cell()) { return }
  _ = shape.spread([from.cell, goal.on_cell()], cell => try costs.get(cell), budget).cells()
  _ = shape.route(from, goal, cell => try costs.get(cell), turn_cost, budget)
}

fn search_surface(land: Surface<Cost?>, search: Search) {
  claim never panics

  Search { from, goal, turn_cost, budget } = search
  if not land.shape.has(from.cell) or not land.shape.has(goal.on_cell()) { return }
  _ = land.spread([from.cell, goal.on_cell()], cost => cost, budget).cells()
  _ = land.route(from, goal, cost => cost, turn_cost, budget)
}

fn build(width: Length, height: Length, a: Edge, b: Edge) {
  claim never panics

  _ = [Shape.tube(width, height), Shape.twisted_band(width, height), Shape.torus(width, height)]
  _ = [Shape.klein_bottle(width, height), Shape.box(width, height, 1), Shape.cube(width)]

  var shape = Shape.sheet(width, height)
  _ = shape.add_face(height, width)
  shape.glue(a, b) catch _ {}
  shape.resize(a.face, height, width) catch _ {}
  _ = shape.seam(a)
  shape.each_cell(_ => {})
}

fn move_about(shape: Shape, from: Pose, steps: Int) {
  claim never panics

  if not shape.has(from.cell) { return }
  _ = (shape.step(from), shape.step_back(from), shape.walk(from, steps))
  _ = (shape.locate(from, steps, steps), shape.neighborhood(from, Window.around(2)))
  for _ in shape.line(from) {}
}

fn paint(edit land: Surface<Char>, at: Pose, pattern: Patch<Char?>) {
  claim never panics

  if not land.shape.has(at.cell) { return }
  _ = land.cut_out(at, Window.around(2))
  land.set(at.cell, land.get(at.cell) else '.')
  land.stamp(at, pattern) catch _ {}
  _ = land.stamp_lossy(at, pattern)
}

fn blank(side: u8) -> Surface<Char> {
  claim never panics

  Surface<Char>.filled(Shape.sheet(Int(side) + 1, 1), '.')
}

fn main() {
  cube = Shape.cube(4)
  (from, to) = (Pose(BoxFace.front.number, 1, 1), Cell { face: BoxFace.back.number, x: 1, y: 1 })
  for (symbol, total) in [('.', 8), ('^', 24), ('#', -1)] {
    if distance_over(Surface<Char>.filled(Shape.cube(4), symbol), from, to) != total {
      panic("a distance over a surface is wrong")
    }
  }

  if distance(cube, from, to) != 8 or distance(cube, from, Cell { ..to, x: 4 }) != 0 {
    panic("a distance is wrong")
  }

  search = Search { from, goal: :cell(to), turn_cost: 1, budget: 30 }
  search_shape(cube, search, Map())
  search_surface(Surface<Cost?>.filled(Shape.cube(4), 1), search)
  build(2, 3, Edge(0, :east), Edge(1, :north))
  move_about(cube, from, 9)

  var land = blank(3)
  paint(edit land, Pose(0, 0, 0), Patch<Char?>.from_text("ab", symbol => symbol))
}
