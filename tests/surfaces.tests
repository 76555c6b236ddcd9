import gluedgrids { Cell, Edge, Pose, Shape, Surface }
import ./helpers { Plan, at, pose_on }

test "a cell that isn't on the shape has no value" {
  surface = Surface.filled(Shape.sheet(3, 2), 7)
  expect surface.get(Cell { face: 0, x: 2, y: 1 }) == 7
  (face, x, y) = each((1, 0, 0), (-1, 0, 0), (0, 3, 0), (0, -1, 1), (0, 0, 2), (0, 0, -1))
  expect surface.get(Cell { face, x, y }) is none
}

test "a surface can be filled on a shape with no faces" {
  surface = Surface<Int>.filled(Shape.new(), 1)
  expect surface.get(at(0, 0)) is none
  expect surface.shape.seam(Edge(0, :north)) is none
  expect surface.spread([], cost => cost).cells().is_empty()
}

test "a value that owns memory is changed in place" {
  var surface = Surface<List<Text>>.filled(Shape.cube(2), [])
  cell = Cell { face: 4, x: 1, y: 0 }
  surface.at(cell).push("gull")
  if edit surface.get(cell) is some(birds) { birds.push("tern") }
  expect surface.at(cell) == ["gull", "tern"]
  expect surface.at(Cell { ..cell, x: 0 }).is_empty()
}

test "a surface behaves like a Map from its cells" (plan: Plan, writes: [(Pose, Int)]) {
  shape = plan.shape()
  var surface = Surface.filled_by(shape, cell => "{cell}"), model = Map<Cell, Text>()
  shape.each_cell(cell => { model[cell] = "{cell}" })
  for (pick, value) in writes {
    cell = pose_on(shape, pick).cell
    surface.set(cell, "{value}")
    model[cell] = "{value}"
  }

  for cell, value in model { expect surface.at(cell) == value }
}

test "filling a surface asks for each cell's value once" (plan: Plan) {
  shape = plan.shape(scale: 9)
  var asked = Set<Cell>(), calls = 0, cells = 0
  _ = Surface.filled_by(shape, cell => {
    expect shape.has(cell)
    asked.add(cell)
    calls += 1
    calls
  })

  for face in 0..shape.face_count() { cells += shape.width(face) * shape.height(face) }
  expect calls == cells and asked.size == cells
}
