import gluedgrids { BoxFace, Direction, Edge, Joint, Pose, ResizeError, Shape, Surface }
import ./helpers { all_cells, at, layout, mirrored }

// Face 0 is a hall of 5 by 3, and face 1 is a tower of 3 by 8.
fn hall_and_tower() -> Shape {
  var shape = Shape.new()
  shape.glue(Edge(shape.add_face(5, 3), :east), Edge(shape.add_face(3, 8), :north))
  shape
}

test "a sheet grows and shrinks at the east and the south" {
  var sheet = Shape.sheet(3, 2)
  sheet.resize(0, 5, 4)
  expect all_cells(sheet).size == 20
  expect sheet.walk(Pose(0, 0, 0, :east), 4) == Pose(0, 4, 0, :east)
  expect sheet.walk(Pose(0, 0, 0, :east), 5) is none

  sheet.resize(0, 2, 1)
  expect all_cells(sheet) == [at(0, 0), at(1, 0)]
  expect not sheet.has(at(2, 0))
}

test "faces can be resized away from the seam between them" {
  var shape = hall_and_tower()
  shape.resize(0, 7, 3)
  shape.resize(1, 3, 2)
  from = Pose(0, 4, 0, :east)
  expect shape.step(from) == Pose(0, 5, 0, :east)
  expect shape.walk(from, 3) == Pose(1, 2, 0, :south)
  expect shape.walk(from, 4) == Pose(1, 2, 1, :south)
  expect shape.walk(from, 5) is none
}

test "a twisted band's seam grows with it" {
  var band = Shape.twisted_band(4, 3)
  band.resize(0, 6, 5)
  expect band.walk(Pose(0, 0, 0, :east), 6) == mirrored(Pose(0, 0, 4, :east))
  expect band.line(Pose(0, 0, 0, :east)).count() == 12
}

test "a later glue goes by the new size" {
  var shape = Shape.new()
  (first, second) = (shape.add_face(2, 2), shape.add_face(3, 3))
  shape.resize(first, 2, 3)
  expect shape.glue(Edge(first, :east), Edge(first, :north)) fails :different_lengths(3, 2)
  shape.glue(Edge(first, :east), Edge(second, :west))
  expect shape.step(Pose(first, 1, 2, :east)) == Pose(second, 0, 2, :east)
}

test "the size that a face has is accepted, and a face that doesn't exist is refused" {
  var cube = Shape.cube(3)
  cube.resize(BoxFace.front.number, 3, 3)
  expect cube.resize(6, 3, 3) fails :no_such_face(6)
  expect cube.resize(-1, 3, 3) fails :no_such_face(-1)
  expect layout(cube) == layout(Shape.cube(3))
}

test "a surface that was made earlier keeps its shape and its values" {
  var tube = Shape.tube(4, 1)
  surface = Surface<Int>.filled_by(copy tube, cell => 10 + cell.x)
  tube.resize(0, 8, 1)
  expect all_cells(surface.shape).map(cell => surface.at(cell)) == [10, 11, 12, 13]
  expect surface.shape.step(Pose(0, 3, 0, :east)) == Pose(0, 0, 0, :east)

  spread = tube.spread([at(0, 0)], _ => 1)
  expect spread.cells().size == 8 and spread.cells().last() == at(4, 0)
  expect spread.get(at(4, 0))?.total == 4
}

test "a seam between two faces can't change its length" {
  var shape = hall_and_tower()
  (hall, tower, length) = (Edge(0, :east), Edge(1, :north), each(2, 4))
  expect shape.resize(0, 7, length) fails reason
    and reason == ResizeError.different_lengths(hall, length, tower, 3)
  expect shape.resize(1, length, 3) fails reason
    and reason == ResizeError.different_lengths(tower, length, hall, 3)
  expect layout(shape) == layout(hall_and_tower())
}

test "a face that's glued to itself around a corner has to stay square" {
  var cone = Shape.sheet(2, 2)
  side = each(Direction.all)
  cone.glue(Edge(0, side), Edge(0, side.clockwise), each(Joint.all))
  before = layout(cone)
  expect cone.resize(0, 3, 2) fails :different_lengths(_, _, _, _)
  expect cone.resize(0, 2, 3) fails :different_lengths(_, _, _, _)
  expect layout(cone) == before

  cone.resize(0, 3, 3)
  expect cone.width(0) == 3 and cone.height(0) == 3
}

test "a refused resize names the first seam that's in the way" {
  var cube = Shape.cube(3)
  expect cube.resize(BoxFace.front.number, 4, 5) fails reason
    and "{reason}"
      == "the north edge of face 0 is glued to the south edge of face 4, and their lengths would be 4 and 3"
  expect cube.resize(BoxFace.front.number, 3, 5) fails reason
    and "{reason}"
      == "the east edge of face 0 is glued to the west edge of face 1, and their lengths would be 5 and 3"
  expect cube.resize(7, 3, 3) fails reason and "{reason}" == "there is no face 7"
}
