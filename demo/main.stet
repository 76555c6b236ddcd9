// A tour of the package, on a planet that's a cube and on a twisted band.

import gluedgrids { BoxFace, Cell, Patch, Pose, Shape, Surface, Window }

const size = 7

// Where each face is in the unfolded cube, in columns and rows of faces.
table face_in_net(column: Int, row: Int) -> BoxFace? {
  1 | 0 => :top
  0 | 1 => :left
  1 | 1 => :front
  2 | 1 => :right
  3 | 1 => :back
  1 | 2 => :bottom
  _ | _ => none
}

// Prints a grid with a space between its columns, so that its cells look square.
fn show(title: Str, picture: Patch<Char>) {
  Console.print("{title}\n")
  for line in picture.draw(symbol => symbol).lines() {
    Console.print("  {line.char_list().map(symbol => "{symbol}").join(" ")}".trim_end())
  }

  Console.print("")
}

fn unfolded(planet: Surface<Char>) -> Patch<Char> {
  pitch = size + 1  // This leaves a gap between faces.
  window = Window { left: 0, top: 0, right: 4 * pitch - 2, bottom: 3 * pitch - 2 }
  Patch<Char>.filled_by(window, (x, y) => {
    face = face_in_net(x / pitch, y / pitch) else return ' '
    planet.get(Cell { face: face.number, x: x % pitch, y: y % pitch }) else ' '
  })
}

fn view(surface: Surface<Char>, center: Pose, window: Window) -> Patch<Char> {
  surface.cut_out(center, window).map(sample => match sample {
    :value(symbol) => symbol
    :outside => ' '
    :ambiguous => '?'
  })
}

fn pattern(text: Str) -> Patch<Char?> {
  Patch<Char?>.from_text(text, symbol => if symbol == '.' { none } else { symbol })
}

fn letter_f() -> Patch<Char?> { pattern("###\n#..\n##.\n#..\n#..") }

fn arrow(pose: Pose) -> Char {
  match pose.heading {
    :north => '^'
    :east => '>'
    :south => 'v'
    :west => '<'
  }
}

fn tour_planet() {
  var planet = Surface<Char>.filled(Shape.cube(size), '.')
  road = planet.shape.line(Pose(BoxFace.right.number, 6, 3, :north)).list()
  for pose in road { planet.set(pose.cell, arrow(pose)) }

  planet.stamp(Pose(BoxFace.right.number, 3, 0), letter_f())
  show("A straight road around a cube, and an F stamped across a seam:", unfolded(planet))

  corner = Pose(BoxFace.right.number, 0, 1)
  planet.set(corner.cell, '@')
  nearby = view(planet, corner, Window { left: -3, top: -4, right: 7, bottom: 3 })
  show("Seen from @, the F is whole. Past the cube's corners there's no flat answer:", nearby)

  planet.stamp(corner, Patch<Char?>.filled_by(Window.around(2), (_, _) => '#')) catch misfit {
    Console.print("A square can't be stamped there: {misfit}.\n")
  }
}

fn tour_band() {
  var band = Surface<Char>.filled(Shape.twisted_band(8, 5), '.')
  center = Pose(0, 3, 2)
  band.stamp(center, letter_f())
  three_laps = Window { left: -11, top: -2, right: 12, bottom: 2 }
  show("One F on a twisted band, unrolled for three laps:", view(band, center, three_laps))
}

fn main() {
  tour_planet()
  tour_band()
}
