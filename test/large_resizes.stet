// Resizes the largest faces, among many others.

import gluedgrids { Edge, Pose, Shape }

fn check(what: Str, is_right: Bool) {
  if not is_right { panic("a large resize went wrong") }
  Console.print("ok: {what}")
}

// This would take hours if each resize did any work for each face, and never end if for each cell.
fn main() {
  (count, most) = (1_000_000, Int.max_value())
  var row = Shape.sheet(1, most)
  for face in 1..count {
    row.glue(Edge(face - 1, :east), Edge(row.add_face(1, most), :west))
  }

  var refusals = 0
  for face in 0..count {
    row.resize(face, most, most)
    row.resize(face, 1, 1) catch _ { refusals += 1 }
  }

  check("refusing to shorten each seam", refusals == count)
  check(
    "crossing a widened face",
    row.walk(Pose(count - 2, 0, most - 1, :east), most) == Pose(count - 1, 0, most - 1, :east),
  )
}
