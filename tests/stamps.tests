import gluedgrids { BoxFace, Cell, Misfit, MisfitReason, Patch, Pose, Shape, Surface, Window }
import ./helpers { Plan, pose_on }

fn pattern(text: Str) -> Patch<Char?> {
  Patch<Char?>.from_text(text, symbol => if symbol == '.' { none } else { symbol })
}

// Draws a face's rows with a space between them.
fn drawn(surface: Surface<Char>, face: Int) -> Text {
  (right, bottom) = (surface.shape.width(face) - 1, surface.shape.height(face) - 1)
  window = Window { left: 0, top: 0, right, bottom }
  patch = Patch.filled_by(window, (x, y) => surface.at(Cell { face, x, y }))
  patch.draw(symbol => symbol).replace("\n", " ")
}

test "a stamp turns with the walker, and its holes show what was there" {
  var sheet = Surface<Char>.filled(Shape.sheet(3, 3), '-')
  sheet.stamp(Pose(0, 1, 1, :east), pattern("ab.\n.c.\n..."))
  expect drawn(sheet, 0) == "--a -cb ---"
}

test "a stamp turns across a cube's seam" {
  var cube = Surface<Char>.filled(Shape.cube(3), '-')
  cube.stamp(Pose(BoxFace.right.number, 1, 0), pattern("abc\ndef\nghi"))
  expect drawn(cube, BoxFace.right.number) == "def ghi ---"
  expect drawn(cube, BoxFace.top.number) == "--c --b --a"
}

test "a stamp is mirrored across a flipped joint" {
  var band = Surface<Char>.filled(Shape.twisted_band(4, 3), '-')
  band.stamp(Pose(0, 3, 1), pattern("abc\ndef\nghi"))
  expect drawn(band, 0) == "i-ab f-de c-gh"
}

test "a stamp over a corner is refused, unless it has a hole there" {
  blank = Surface<Char>.filled(Shape.cube(2), '-')
  corner = Pose(BoxFace.front.number, 1, 0)
  var cube = copy blank
  expect cube.stamp(corner, pattern("abc\ndef\nghi")) fails Misfit {
    x: 1,
    y: -1,
    reason: :ambiguous,
  }

  expect cube == blank

  cube.stamp(corner, pattern("ab.\ndef\nghi"))
  expect [0, 1, 4].map(face => drawn(cube, face)) == ["de gh", "f- i-", "-- ab"]
}

test "a stamp that hangs off an edge or wraps onto itself is refused" {
  var tube = Surface<Char>.filled(Shape.tube(2, 1), '-')
  expect tube.stamp(Pose(0, 0, 0), pattern("a\nb")) fails Misfit { x: 0, y: -1, reason: :outside }
  expect tube.stamp(Pose(0, 0, 0), pattern("abc")) fails Misfit { x: 1, y: 0, reason: :overlap }
  expect drawn(tube, 0) == "--"
}

test "a lossy stamp paints what fits, and returns the rest" {
  var tube = Surface<Char>.filled(Shape.tube(2, 1), '-')
  misfits = tube.stamp_lossy(Pose(0, 0, 0), pattern("x..\nabc"))
  expect drawn(tube, 0) == "ba"

  expect misfits.map(misfit => "{misfit}") == [
    "the pattern's item at (-1, -1) is past an open edge",
    "the pattern's item at (1, 0) falls on the same cell as an earlier one",
  ]
}

test "a lossy stamp over a corner paints all but the item that's past it" {
  var cube = Surface<Char>.filled(Shape.cube(2), '-')
  misfits = cube.stamp_lossy(Pose(BoxFace.front.number, 1, 0, :north), pattern("abc\ndef\nghi"))
  expect misfits.map(misfit => "{misfit}")
    == ["the pattern's item at (1, -1) is past a corner, where it has no single place"]

  // The faces are the front, right, back, left, top and bottom.
  expect BoxFace.all.map(face => drawn(cube, face.number))
    == ["de gh", "f- i-", "-- --", "-- --", "-- ab", "-- --"]
}

test "every item is painted or reported, and nothing else changes" (
  plan: Plan,
  pick: Pose,
  is_solid: [Bool; 20],
) {
  shape = plan.shape()
  window = Window { left: -2, top: -1, right: 2, bottom: 2 }
  check_stamps(shape, pose_on(shape, pick), window, is_solid)
}

test "every item of a wide, far pattern is painted or reported, and nothing else changes" (
  plan: Plan,
  pick: Pose,
  left: i8,
  top: i8,
  is_solid: [Bool; 20],
) {
  shape = plan.shape(scale: 6)
  window = Window { left, top, right: Int(left) + 22, bottom: Int(top) + 10 }
  check_stamps(shape, pose_on(shape, pick), window, is_solid)
}

test "a pattern as large as a torus covers it, from however far away" {
  start = each(-20, 1000, Int.min_value(), Int.max_value() - 40)
  window = Window { left: start, top: start, right: start + 40, bottom: start + 28 }
  var torus = Surface.filled(Shape.torus(41, 29), (0, 0))
  torus.stamp(
    Pose(0, 0, 0),
    Patch<(Int, Int)?>.filled_by(window, (x, y) => { (x.floor_mod(41), y.floor_mod(29)) }),
  )

  expect torus == Surface.filled_by(torus.shape, cell => (cell.x, cell.y))
}

// Compares both stamps with painting an item at a time. `is_solid` repeats through the window.
fn check_stamps(shape: Shape, center: Pose, window: Window, is_solid: [Bool; 20]) {
  // An item is its own offset, so a painted cell says where it came from.
  stencil = Patch<Text?>.filled_by(window, (x, y) => {
    if is_solid[(y * 5 + x).floor_mod(20)] { "{x},{y}" } else { none }
  })

  blank = Surface<Text>.filled(shape, "")
  var expected = copy blank, misfits = List<Misfit>()
  for y in window.top..=window.bottom {
    for x in window.left..=window.right {
      if not is_solid[(y * 5 + x).floor_mod(20)] { continue }
      place = shape.locate(center, x, y)
      if place is :at(pose) and expected.at(pose.cell) == "" {
        expected.set(pose.cell, "{x},{y}")
        continue
      }

      reason: MisfitReason = match place {
        :at(_) => :overlap
        :outside => :outside
        :ambiguous(_) => :ambiguous
      }

      misfits.push(Misfit { x, y, reason })
    }
  }

  var lossy = copy blank, strict = copy blank, refusal: Misfit? = none
  expect lossy.stamp_lossy(center, stencil) == misfits
  expect lossy == expected

  strict.stamp(center, stencil) catch misfit { refusal = misfit }
  expect refusal == misfits.first()
  expect strict == if misfits.is_empty() { expected } else { blank }
}

test "on a surface of optionals, an item that holds none is painted, and isn't a hole" {
  var sheet = Surface<Int?>.filled(Shape.sheet(3, 1), 7)
  window = Window { left: 0, top: 0, right: 2, bottom: 0 }
  items: [Int??; 3] = [some(none), none, some(some(1))]
  sheet.stamp(Pose(0, 0, 0), Patch.filled_by(window, (x, _) => items[x]))
  expect [0, 1, 2].map(x => sheet.at(Cell { face: 0, x, y: 0 })) == [none, 7, 1]
}
