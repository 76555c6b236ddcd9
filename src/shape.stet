// Faces, and the seams that join their edges. A Shape holds no values, so several surfaces can be
// made from one.

part each_cell, presets, steps, lines, neighborhoods, searches
part spreads, spread_rules, spread_proofs
part routes, route_floods, route_rules, route_proofs

import ./patch { Patch, Window }
import ./pose { Cell, Direction, Pose }
import ./route_efforts { Effort, Efforts, Visit, Waiting }
import ./spread_offers { Offer, Offers, is_taken_before }

// A number of cells along an edge.
pub type Length = Int where it >= 1

pub data Edge { face: Int, side: Direction }

pub fn Edge.new(face: Int, side: Direction) -> Edge { Edge { face, side } }

// A plain joint tapes two faces together with both their fronts up, turning one as far as it takes.
// A flipped joint turns one over first, so it mirrors whatever crosses it.
pub type Joint = plain | flipped

// What lies beyond a glued edge.
pub data Seam { other: Edge, joint: Joint }

pub type GlueError =
  | no_such_face(Int)
  | same_edge(Edge)
  | already_glued(Edge)
  | different_lengths(Length, Length)

GlueError is Shown {
  fn text(self) -> Text {
    match self {
      :no_such_face(face) => "there is no face {face}"
      :same_edge(edge) => "{describe(edge)} can't be glued to itself"
      :already_glued(edge) => "{describe(edge)} is already glued"
      :different_lengths(a, b) => "an edge of length {a} can't be glued to one of length {b}"
    }
  }
}

pub type ResizeError =
  | no_such_face(Int)
  // An edge of the face and the edge that it's glued to, each with the length that it would have.
  | different_lengths(Edge, Length, Edge, Length)

ResizeError is Shown {
  fn text(self) -> Text {
    match self {
      :no_such_face(face) => "there is no face {face}"
      :different_lengths(a, first, b, second) =>
        "{describe(a)} is glued to {describe(b)}, and their lengths would be {first} and {second}"
    }
  }
}

fn describe(edge: Edge) -> Text { "the {edge.side.name} edge of face {edge.face}" }

// There's a place in seams for each Direction.
type Face { width: Length, height: Length, seams: [Seam?; 4] = [none; 4] }

fn Face.length(self, side: Direction) -> Length {
  if side is :north | :south { @width } else { @height }
}

pub type Shape { faces: List<Face> }
  claim every number, face in @faces {
    every side: Direction {
      if face.seams[Int(side)] is some(seam) { is_paired(@faces, Edge(number, side), seam) }
    }
  }
  claim every method except [resize] { keeps_faces(old self, self) }

// Each face is still there, with the size that it had.
pub spec fn keeps_faces(before: Shape, after: Shape) -> Bool {
  every face in 0..before.face_count() {
    has_size(after, face, before.width(face), before.height(face))
  }
}

spec fn has_size(shape: Shape, face: Int, width: Int, height: Int) -> Bool {
  shape.has_face(face) and shape.width(face) == width and shape.height(face) == height
}

// The seam leads to a different edge of the same length, whose own seam leads back. So no third
// edge can be glued to either of them.
spec fn is_paired(faces: [Face], edge: Edge, seam: Seam) -> Bool {
  other = seam.other
  0 <= edge.face < faces.size
    and 0 <= other.face < faces.size
    and other != edge
    and faces[other.face].length(other.side) == faces[edge.face].length(edge.side)
    and faces[other.face].seams[Int(other.side)] == Seam { other: edge, joint: seam.joint }
}

pub fn Shape.new() -> Shape {
  claim result.face_count() == 0

  Shape { faces: [] }
}

// Adds a face with four open edges, and returns its number.
pub fn Shape.add_face(edit self, width: Length, height: Length) -> Int {
  claim result == (old self).face_count() and @face_count() == result + 1
  claim @width(result) == width and @height(result) == height
  claim every edge: Edge { @seam(edge) == (old self).seam(edge) }

  @faces.push(Face { width, height })
  @faces.size - 1
}

// Joins two open edges of the same length. They may belong to one face.
pub fn Shape.glue(edit self, a: Edge, b: Edge, joint: Joint = :plain) fails GlueError {
  spec before = old self

  claim succeeds
    == (before.has_face(a.face)
      and before.has_face(b.face)
      and a != b
      and before.seam(a) is none
      and before.seam(b) is none
      and before.length(a) == before.length(b))

  claim if succeeds {
    @seam(a) == Seam { other: b, joint } and @seam(b) == Seam { other: a, joint }
  }

  claim every edge: Edge { edge == a or edge == b or @seam(edge) == before.seam(edge) }
  claim @face_count() == before.face_count()
  claim if fails { identical(self, before) }

  // The reason that a refusal gives is true.
  claim if fails :no_such_face(face) { (face == a.face or face == b.face) and not @has_face(face) }
  claim if fails :same_edge(edge) { edge == a and edge == b }
  claim if fails :already_glued(edge) { (edge == a or edge == b) and @seam(edge) is not none }
  claim if fails :different_lengths(first, second) {
    first != second and first == @length(a) and second == @length(b)
  }

  if not @has_face(a.face) { fail :no_such_face(a.face) }
  if not @has_face(b.face) { fail :no_such_face(b.face) }
  if a == b { fail :same_edge(a) }
  if @seam(a) is not none { fail :already_glued(a) }
  if @seam(b) is not none { fail :already_glued(b) }
  if @length(a) != @length(b) { fail :different_lengths(@length(a), @length(b)) }

  @faces[a.face].seams[Int(a.side)] = Seam { other: b, joint }
  @faces[b.face].seams[Int(b.side)] = Seam { other: a, joint }
}

// Gives a face a new size, by moving its east and south edges. Its seams stay, so it's refused if
// one of them would then join edges of different lengths.
pub fn Shape.resize(edit self, face: Int, width: Length, height: Length) fails ResizeError {
  spec before = old self

  claim succeeds
    == (before.has_face(face)
      and every side: Direction { would_fit(before, face, width, height, side) })

  claim if succeeds { @width(face) == width and @height(face) == height }
  claim @face_count() == before.face_count()
  claim every other in 0..before.face_count() {
    other == face or has_size(self, other, before.width(other), before.height(other))
  }

  claim every edge: Edge { @seam(edge) == before.seam(edge) }
  claim if fails { identical(self, before) }
  claim if has_size(before, face, width, height) { succeeds and identical(self, before) }

  // The reason that a refusal gives is true, and names the first seam that's in the way.
  claim if fails :no_such_face(missing) { missing == face and not @has_face(face) }
  claim if fails :different_lengths(a, first, b, second) {
    a.face == face
      and @seam(a)?.other == b
      and first != second
      and first == resized_length(self, face, width, height, a)
      and second == resized_length(self, face, width, height, b)
      and every side: Direction {
        Int(side) >= Int(a.side) or would_fit(self, face, width, height, side)
      }
  }

  if not @has_face(face) { fail :no_such_face(face) }

  resized = Face { ..@faces[face], width, height }
  for side in Direction.all {
    Seam { other, .. } = resized.seams[Int(side)] else continue

    // A face may be glued to itself, and then both of the seam's edges get new lengths.
    beyond = if other.face == face { resized } else { @faces[other.face] }
    (length, other_length) = (resized.length(side), beyond.length(other.side))
    if length != other_length {
      fail :different_lengths(Edge(face, side), length, other, other_length)
    }
  }

  @faces[face] = resized
}

// If the face had that size, its edge on that side would be open, or as long as its partner.
spec fn would_fit(shape: Shape, face: Int, width: Int, height: Int, side: Direction) -> Bool {
  edge = Edge(face, side)
  seam = shape.seam(edge) else return true
  resized_length(shape, face, width, height, edge)
    == resized_length(shape, face, width, height, seam.other)
}

// How long any edge of the shape would be, if the face had that size.
spec fn resized_length(shape: Shape, face: Int, width: Int, height: Int, edge: Edge) -> Int {
  require shape.has_face(edge.face)

  if edge.face != face { return shape.length(edge) }
  match edge.side {
    :north | :south => width
    :east | :west => height
  }
}

pub fn Shape.face_count(self) -> Size { @faces.size }

pub fn Shape.has_face(self, face: Int) -> Bool { 0 <= face < @faces.size }

pub fn Shape.has(self, cell: Cell) -> Bool {
  @has_face(cell.face) and 0 <= cell.x < @width(cell.face) and 0 <= cell.y < @height(cell.face)
}

pub fn Shape.width(self, face: Int) -> Length {
  require @has_face(face)

  @faces[face].width
}

pub fn Shape.height(self, face: Int) -> Length {
  require @has_face(face)

  @faces[face].height
}

pub fn Shape.length(self, edge: Edge) -> Length {
  require @has_face(edge.face)

  @faces[edge.face].length(edge.side)
}

// Returns none if the edge is open, or isn't on this shape.
pub fn Shape.seam(self, edge: Edge) -> Seam? {
  claim if result is some(seam) {
    seam.other != edge and @has_face(seam.other.face) and @length(seam.other) == @length(edge)
  }

  (try @faces.get(edge.face)).seams[Int(edge.side)]
}
