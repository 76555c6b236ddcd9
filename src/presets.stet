// The usual shapes, ready made.

part of shape

// One face, with four open edges.
pub fn Shape.sheet(width: Length, height: Length) -> Shape {
  Shape { faces: [Face { width, height }] }
}

// One face, whose east edge meets its west edge.
pub fn Shape.tube(width: Length, height: Length) -> Shape {
  Shape.sheet(width, height).glued(Edge(0, :east), Edge(0, :west), :plain)
}

// A Möbius band, which is a tube whose joint is flipped.
pub fn Shape.twisted_band(width: Length, height: Length) -> Shape {
  Shape.sheet(width, height).glued(Edge(0, :east), Edge(0, :west), :flipped)
}

// A tube whose north edge meets its south edge.
pub fn Shape.torus(width: Length, height: Length) -> Shape {
  Shape.tube(width, height).glued(Edge(0, :north), Edge(0, :south), :plain)
}

// A twisted band whose north edge meets its south edge.
pub fn Shape.klein_bottle(width: Length, height: Length) -> Shape {
  Shape.twisted_band(width, height).glued(Edge(0, :north), Edge(0, :south), :plain)
}

// The faces of a box or a cube. Seen from outside, they unfold like this, with north up on each:
//
//           top
//     left  front  right  back
//           bottom
pub table BoxFace | number: Int {
  front           | 0
  right           | 1
  back            | 2
  left            | 3
  top             | 4
  bottom          | 5
}

pub fn Shape.cube(size: Length) -> Shape { Shape.box(size, size, size) }

// The front is `width` by `height`, and the top is `width` by `depth`.
pub fn Shape.box(width: Length, height: Length, depth: Length) -> Shape {
  var shape = Shape.new()
  front = shape.add_face(width, height)
  right = shape.add_face(depth, height)
  back = shape.add_face(width, height)
  left = shape.add_face(depth, height)
  top = shape.add_face(width, depth)
  bottom = shape.add_face(width, depth)
  shape
    .glued(Edge(front, :east), Edge(right, :west), :plain)
    .glued(Edge(right, :east), Edge(back, :west), :plain)
    .glued(Edge(back, :east), Edge(left, :west), :plain)
    .glued(Edge(left, :east), Edge(front, :west), :plain)
    .glued(Edge(top, :south), Edge(front, :north), :plain)
    .glued(Edge(top, :east), Edge(right, :north), :plain)
    .glued(Edge(top, :north), Edge(back, :north), :plain)
    .glued(Edge(top, :west), Edge(left, :north), :plain)
    .glued(Edge(bottom, :north), Edge(front, :south), :plain)
    .glued(Edge(bottom, :east), Edge(right, :south), :plain)
    .glued(Edge(bottom, :south), Edge(back, :south), :plain)
    .glued(Edge(bottom, :west), Edge(left, :south), :plain)
}

fn Shape.glued(take self, a: Edge, b: Edge, joint: Joint) -> Shape {
  @glue(a, b, joint) catch _ {
    panic("a ready-made shape glues only open edges of one length")
  }

  self
}
