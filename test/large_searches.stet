// Runs searches at their real sizes.

import gluedgrids { BoxFace, Cell, Cost, Edge, Pose, Shape }

fn check(what: Str, is_right: Bool) {
  if not is_right { panic("a large search went wrong") }
  Console.print("ok: {what}")
}

fn rough(cell: Cell) -> Cost? {
  1 + (cell.x * 7919 + cell.y * cell.y * 104_729 + cell.x * cell.y) % 9
}

fn cross_a_cube() {
  cube = Shape.cube(512)
  from = Pose(BoxFace.front.number, 256, 256, :north)
  far = Cell { face: BoxFace.back.number, x: 255, y: 255 }
  check("spreading over a cube", cube.spread([from.cell], _ => 1).cells().size == 6 * 512 * 512)

  straight = cube.route(from, :cell(far), _ => 1)
  check("crossing it", straight?.total == 1024 and straight?.moves.size == 1024)

  least = cube.spread([from.cell], rough).get(far)?.total else panic("a cube is in one piece")
  check("crossing rough ground", cube.route(from, :cell(far), rough)?.total == least)

  dear = cube.route(from, :cell(far), rough, turn_cost: 1000)
  check("crossing with dear turns", dear is some(route) and route.total >= least)

  mirrored = Pose { ..from, is_mirrored: true }
  check("trying every pose in vain", cube.route(from, :pose(mirrored), _ => 1) is none)
}

// This would take hours if each search did any work for each face.
fn search_among_many_faces() {
  count = 500_000
  var row = Shape.sheet(1, 1)
  for face in 1..count {
    row.glue(Edge(face - 1, :east), Edge(row.add_face(1, 1), :west))
  }

  var are_right = true
  for face in 1..count - 1 {
    from = Pose(face, 0, 0, :east)
    are_right = are_right
      and row.spread([from.cell], _ => 1, budget: 1).cells().size == 3
      and row.route(from, :pose(Pose(face + 1, 0, 0, :east)), _ => 1)?.total == 1
  }

  check("small searches among many faces", are_right)

  long = row.route(Pose(0, 0, 0, :east), :pose(Pose(count - 1, 0, 0, :east)), _ => 1)
  check("a long route", long?.moves.size == count - 1)
}

// The wall shuts in a million cells.
fn walled_square(cell: Cell) -> Cost? {
  distance = max((2 * cell.x - 2001).abs(), (2 * cell.y - 2001).abs())
  if cell.face == BoxFace.front.number and distance == 1001 { none } else { 1 }
}

// This would never end if a search went through the world outside the wall.
fn refuse_a_large_island() {
  cube = Shape.cube(1_000_000_000)
  (outside, inside) = (Pose(BoxFace.front.number, 5, 5), Pose(BoxFace.front.number, 1000, 1000))
  check("refusing a way in", cube.route(outside, :cell(inside.cell), walled_square) is none)
  check("refusing a way out", cube.route(inside, :cell(outside.cell), walled_square) is none)
}

fn main() {
  cross_a_cube()
  refuse_a_large_island()
  search_among_many_faces()
}
