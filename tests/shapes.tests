import gluedgrids { Cell, Edge, GlueError, Seam, Shape }

// Face 0 is 3 wide and 2 high, and face 1 is 2 wide and 3 high.
fn two_faces() -> Shape {
  var shape = Shape.new()
  _ = shape.add_face(3, 2)
  _ = shape.add_face(2, 3)
  shape
}

test "a face has just the cells within its size" {
  shape = two_faces()
  face = each(-1..3)
  x = each(-1..4)
  y = each(-1..4)
  is_inside = (face == 0 and x < 3 and y < 2) or (face == 1 and x < 2 and y < 3)
  expect shape.has(Cell { face, x, y }) == (is_inside and x >= 0 and y >= 0)
}

test "a face keeps its size, whatever is added or glued later" {
  var shape = Shape.new()
  for face in 0..40 {
    expect shape.add_face(100 + face, 200 + face / 2) == face

    // Every other pair of faces is left with no seam.
    if face % 4 == 1 { shape.glue(Edge(face - 1, :east), Edge(face, :west)) }

    expect shape.face_count() == face + 1
    for earlier in 0..=face {
      expect shape.width(earlier) == 100 + earlier and shape.height(earlier) == 200 + earlier / 2
    }
  }
}

test "a seam is seen from both of its edges" {
  var shape = two_faces()
  shape.glue(Edge(0, :north), Edge(1, :east), :flipped)
  expect shape.seam(Edge(0, :north)) == Seam { other: Edge(1, :east), joint: :flipped }
  expect shape.seam(Edge(1, :east)) == Seam { other: Edge(0, :north), joint: :flipped }
  expect shape.seam(Edge(0, :south)) is none
}

test "edges of different lengths can't be glued" {
  var shape = two_faces()
  expect shape.glue(Edge(0, :east), Edge(1, :west)) fails :different_lengths(2, 3)
  expect shape.glue(Edge(0, :north), Edge(0, :east)) fails :different_lengths(3, 2)
  expect shape == two_faces()
}

test "no edge is glued twice" {
  var shape = two_faces()
  (a, b, free) = (Edge(0, :north), Edge(1, :east), Edge(1, :west))
  shape.glue(a, b)
  glued = shape
  expect shape.glue(a, free) fails :already_glued(Edge { face: 0, side: :north })
  expect shape.glue(free, b) fails :already_glued(Edge { face: 1, side: :east })
  expect shape.glue(a, b, :flipped) fails :already_glued(_)
  expect shape.glue(free, free) fails :same_edge(_)
  expect shape == glued
}

test "both faces have to exist" {
  var shape = two_faces()
  expect shape.glue(Edge(2, :north), Edge(0, :south)) fails :no_such_face(2)
  expect shape.glue(Edge(0, :north), Edge(-1, :south)) fails :no_such_face(-1)
}

test "a refusal says what's wrong" {
  expect "{GlueError.no_such_face(7)}" == "there is no face 7"
  expect "{GlueError.same_edge(Edge(2, :west))}"
    == "the west edge of face 2 can't be glued to itself"
  expect "{GlueError.already_glued(Edge(1, :east))}" == "the east edge of face 1 is already glued"
  expect "{GlueError.different_lengths(2, 3)}"
    == "an edge of length 2 can't be glued to one of length 3"
}

test "cells are visited a face at a time, and then row by row" {
  var visits = ""
  two_faces().each_cell(cell => visits.add("{cell.face}:{cell.x},{cell.y} "))
  expect visits == "0:0,0 0:1,0 0:2,0 0:0,1 0:1,1 0:2,1 1:0,0 1:1,0 1:0,1 1:1,1 1:0,2 1:1,2 "
  Shape.new().each_cell(_ => { expect false })
}

test "a visit that fails is the last" {
  var count = 0
  expect two_faces().each_cell(cell => {
    count += 1
    if cell.y == 1 { fail cell }
  }) fails Cell { face: 0, x: 0, y: 1 }

  expect count == 4
}
