// Laws about several calls. This file and its parts are only here for their proofs, and users can't
// import them.

part proofs/lines, proofs/panics, proofs/presets, proofs/spreads, proofs/stamps, proofs/values

import ./src/patch { Patch, Window }
import ./src/pose { Cell, Direction, Pose }
import ./src/shape {
  Cost, Edge, Goal, Joint, Length, Reach, Seam, Shape, Spread, Spreading, Total, is_box,
  is_one_face, way_is_matched,
}
import ./src/surface { Misfit, Overlay, Sample, Surface }

// The other claims are stated in terms of these methods, so a slip in one would change them too.
pub proof fn a_face_is_a_rectangle(shape: Shape, cell: Cell) {
  spec (face, x, y) = (cell.face, cell.x, cell.y)
  claim shape.has_face(face) == (0 <= face < shape.face_count())
  claim shape.has(cell)
    == (shape.has_face(face) and 0 <= x < shape.width(face) and 0 <= y < shape.height(face))

  claim every side: Direction {
    if shape.has_face(face) {
      shape.length(Edge { face, side }) == match side {
        :north | :south => shape.width(face)
        :east | :west => shape.height(face)
      }
    }
  }
}

pub proof fn no_edge_is_glued_twice(shape: Shape, a: Edge, b: Edge) {
  claim if shape.seam(a) is some(seam) and shape.seam(b)?.other == seam.other { a == b }
  claim if shape.seam(a) is some(seam) { shape.seam(seam.other) == Seam { ..seam, other: a } }
}

pub proof fn stepping_back_restores_the_pose(shape: Shape, from: Pose) {
  require shape.has(from.cell)

  claim if shape.step(from) is some(to) { shape.step_back(to) == from }
  claim if shape.step_back(from) is some(to) { shape.step(to) == from }
}

// Two walkers stand side by side on a face, and step forward. The one on the right is still there.
pub proof fn seams_do_not_tear(shape: Shape, left: Pose, right: Pose) {
  require shape.has(left.cell) and shape.has(right.cell) and is_just_right_of(right, left)

  claim (shape.step(left) is none) == (shape.step(right) is none)
  claim if shape.step(left) is some(a) and shape.step(right) is some(b) { is_just_right_of(b, a) }
}

spec fn is_just_right_of(right: Pose, left: Pose) -> Bool {
  hand = if left.is_mirrored { -1 } else { 1 }
  (dx, dy) = (right.cell.x - left.cell.x, right.cell.y - left.cell.y)
  is_beside = match left.heading {
    :north => dx == hand and dy == 0
    :east => dx == 0 and dy == hand
    :south => dx == -hand and dy == 0
    :west => dx == 0 and dy == -hand
  }

  is_beside
    and right.cell.face == left.cell.face
    and right.heading == left.heading
    and right.is_mirrored == left.is_mirrored
}

// Only an open edge stops a step, and only a flipped joint mirrors the walker.
pub proof fn steps_follow_the_glue(shape: Shape, from: Pose) {
  require shape.has(from.cell)

  claim if is_at_edge(shape, from) {
    match shape.seam(Edge(from.cell.face, from.heading)) {
      none => shape.step(from) is none
      some(seam) => shape.step(from) is some(to)
        and to.cell.face == seam.other.face
        and to.turned_around().heading == seam.other.side
        and is_at_edge(shape, to.turned_around())
        and (to.is_mirrored != from.is_mirrored) == (seam.joint == :flipped)
    }
  } else {
    shape.step(from) is some(to)
      and to.cell.face == from.cell.face
      and to.is_mirrored == from.is_mirrored
  }
}

spec fn is_at_edge(shape: Shape, pose: Pose) -> Bool {
  Cell { face, x, y } = pose.cell
  shape.has_face(face) and match pose.heading {
    :north => y == 0
    :east => x == shape.width(face) - 1
    :south => y == shape.height(face) - 1
    :west => x == 0
  }
}

// Whatever is glued around it, a face is flat: each of its cells is where its x and y say.
pub proof fn own_face_is_never_ambiguous(shape: Shape, center: Pose, cell: Cell) {
  require shape.has(center.cell) and shape.has(cell) and cell.face == center.cell.face

  spec dx = cell.x - center.cell.x
  spec dy = cell.y - center.cell.y
  spec hand = if center.is_mirrored { -1 } else { 1 }
  spec offset = match center.heading {
    :north => (hand * dx, dy)
    :east => (hand * dy, -dx)
    :south => (-hand * dx, -dy)
    :west => (-hand * dy, dx)
  }

  claim shape.locate(center, offset.0, offset.1) == :at(Pose { ..center, cell })
}

// A function that takes a closure is only proved if something calls it. This closure may fail at
// any cell.
pub fn visit_until(shape: Shape, stops: Set<Cell>) fails Cell {
  shape.each_cell(cell => if stops.has(cell) { fail cell })
}
