import gluedgrids { BoxFace, Edge, Place, Pose, Routes, Shape, Surface, Window }
import ./helpers { Plan, all_poses, mirrored, pose_on, walk_slowly }

// Each face's cells are lettered row by row, from a.
fn lettered(shape: Shape) -> Surface<Char> {
  Surface.filled_by(shape, cell => Char(u8(97 + cell.y * shape.width(cell.face) + cell.x)))
}

// Draws the rows with a space between them.
fn view(shape: Shape, center: Pose, radius: Size) -> Text {
  drawing = lettered(shape).cut_out(center, Window.around(radius)).draw(sample => match sample {
    :value(letter) => letter
    :outside => '-'
    :ambiguous => '?'
  })

  drawing.replace("\n", " ")
}

test "the view turns with the walker" {
  sheet = Shape.sheet(3, 3)
  expect view(sheet, Pose(0, 1, 1, :north), 1) == "abc def ghi"
  expect view(sheet, Pose(0, 1, 1, :east), 1) == "cfi beh adg"
  expect view(sheet, mirrored(Pose(0, 1, 1, :north)), 1) == "cba fed ihg"
}

test "what's past an open edge is outside, and not ambiguous" {
  expect view(Shape.sheet(3, 3), Pose(0, 0, 0), 1) == "--- -ab -de"
}

test "a flipped joint shows the far side upside down" {
  expect view(Shape.tube(3, 3), Pose(0, 2, 0), 1) == "--- bca efd"
  expect view(Shape.twisted_band(3, 3), Pose(0, 2, 0), 1) == "--- bcg efd"
}

test "the quarter beyond a cube's corner is ambiguous" {
  center = Pose(BoxFace.front.number, 2, 0)
  expect view(Shape.cube(3), center, 2) == "def?? ghi?? abcab defde ghigh"

  expect Shape.cube(3).locate(center, 1, -1) == :ambiguous(Routes {
    across_then_down: Pose(BoxFace.top.number, 2, 2, :west),
    down_then_across: Pose(BoxFace.right.number, 0, 0, :east),
  })
}

test "only a cube's 24 corner cells have an ambiguous neighbor, and each has one" {
  cube = Shape.cube(4)
  for center in all_poses(cube) {
    var ambiguous = 0
    cube.neighborhood(center, Window.around(1)).each((_, _, place) => {
      if place is not :at(_) { ambiguous += 1 }
    })

    expect ambiguous == if center.cell.x is 0 | 3 and center.cell.y is 0 | 3 { 1 } else { 0 }
  }
}

test "a shape with no corners is flat however far it's unrolled" {
  shape = each(Shape.torus(3, 2), Shape.klein_bottle(3, 2))
  for center in all_poses(shape) {
    shape.neighborhood(center, Window.around(7)).each((_, _, place) => { expect place is :at(_) })
    expect shape.locate(center, Int.min_value(), Int.max_value()) is :at(_)
    expect shape.locate(center, Int.max_value(), Int.min_value()) is :at(_)
  }
}

test "the tip of a quarter-turn cone isn't ambiguous, since four copies of it lie flat" {
  var cone = Shape.sheet(2, 2)
  cone.glue(Edge(0, :north), Edge(0, :west))
  expect view(cone, Pose(0, 0, 0), 1) == "aac aab bcd"
}

test "on a thin box, the walker's own cell is just behind an ambiguous place" {
  (box, walker) = (Shape.box(8, 8, 1), Pose(BoxFace.front.number, 0, 0, :north))
  expect box.locate(walker, -1, -1) is :ambiguous(_)
  expect box.locate(walker, -2, -2) == :at(Pose { ..walker, heading: :south })
}

test "the place past a pillow's corner is the walker's own cell" {
  var pillow = Shape.new()
  (first, second) = (pillow.add_face(2, 2), pillow.add_face(2, 2))
  pillow.glue(Edge(first, :north), Edge(second, :north))
  pillow.glue(Edge(first, :south), Edge(second, :south))
  pillow.glue(Edge(first, :east), Edge(second, :west))
  pillow.glue(Edge(first, :west), Edge(second, :east))
  expect pillow.locate(Pose(first, 0, 0, :north), -1, -1) == :at(Pose(first, 0, 0, :south))
}

test "paths that reach one cell with different headings disagree" {
  // Three of the one cell's corners meet at a point, as three faces do on a cube.
  var shape = Shape.sheet(1, 1)
  shape.glue(Edge(0, :north), Edge(0, :west))
  shape.glue(Edge(0, :south), Edge(0, :east), :flipped)
  :ambiguous(ends) = shape.locate(Pose(0, 0, 0), 1, 1) else panic("the paths agreed")
  expect ends.across_then_down?.cell == ends.down_then_across?.cell
}

test "paths disagree if only one of them falls off" {
  var ell = Shape.new()
  (corner, upper, right) = (ell.add_face(1, 1), ell.add_face(1, 1), ell.add_face(1, 1))
  ell.glue(Edge(corner, :north), Edge(upper, :south))
  ell.glue(Edge(corner, :east), Edge(right, :west))
  expect ell.locate(Pose(upper, 0, 0), 1, 1)
    == :ambiguous(Routes { across_then_down: none, down_then_across: Pose(right, 0, 0) })
}

// Follows each path as a person would, turning only at its start, its bend and its end.
fn locate_slowly(shape: Shape, center: Pose, across: Int, down: Int) -> Place {
  var first: Pose? = none, second: Pose? = none
  if walk_slowly(shape, center.turned_right(), across) is some(bend) {
    first = walk_slowly(shape, bend.turned_right(), down)?.turned_around()
  }

  if walk_slowly(shape, center, -down) is some(bend) {
    second = walk_slowly(shape, bend.turned_left(), -across)?.turned_right()
  }

  if first != second {
    return :ambiguous(Routes { across_then_down: first, down_then_across: second })
  }

  :at(first else return :outside)
}

test "a neighborhood has what the two paths find, on any shape" (plan: Plan, pick: Pose) {
  shape = plan.shape()
  center = pose_on(shape, pick)
  window = Window { left: -5, top: -3, right: 4, bottom: 6 }
  places = shape.neighborhood(center, window)
  samples = Surface.filled_by(shape, cell => cell).cut_out(center, window)
  for y in -3..=6 {
    for x in -5..=4 {
      place = locate_slowly(shape, center, x, y)
      expect places.get(x, y) == place
      match place {
        :at(pose) => expect samples.get(x, y) == :value(pose.cell)
        :outside => expect samples.get(x, y) == :outside
        :ambiguous(_) => expect samples.get(x, y) == :ambiguous
      }
    }
  }
}
