// Functions that state that they never panic. test/importers.sh releases this from another project,
// which has to prove that for itself.

import gluedgrids { BoxFace, Cell, Cost, Pose, Shape, Surface }

fn distance(shape: Shape, from: Pose, to: Cell) -> Int {
  claim never panics

  if not shape.has(from.cell) or not shape.has(to) { return 0 }
  shape.route(from, :cell(to), _ => 1, budget: 30)?.total else -1
}

table cost_of(symbol: Char) -> Cost? {
  '#'  => none
  '^'  => 3
  else => 1
}

fn distance_over(land: Surface<Char>, from: Pose, to: Cell) -> Int {
  claim never panics

  if not land.shape.has(from.cell) or not land.shape.has(to) { return 0 }
  land.route(from, :cell(to), cost_of, budget: 30)?.total else -1
}

fn main() {
  cube = Shape.cube(4)
  (from, to) = (Pose(BoxFace.front.number, 1, 1), Cell { face: BoxFace.back.number, x: 1, y: 1 })
  for (symbol, total) in [('.', 8), ('^', 24), ('#', -1)] {
    if distance_over(Surface<Char>.filled(Shape.cube(4), symbol), from, to) != total {
      panic("a distance over a surface is wrong")
    }
  }

  if distance(cube, from, to) != 8 or distance(cube, from, Cell { ..to, x: 4 }) != 0 {
    panic("a distance is wrong")
  }
}
