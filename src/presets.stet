// The usual shapes, ready made.

part of shape

// One face, with four open edges.
pub fn Shape.sheet(width: Length, height: Length) -> Shape {
  claim is_one_face(result, width, height, east_west: none, north_south: none)
  claim never panics

  Shape { faces: [Face { width, height }] }
}

// One face, whose east edge meets its west edge.
pub fn Shape.tube(width: Length, height: Length) -> Shape {
  claim is_one_face(result, width, height, east_west: :plain, north_south: none)
  claim never panics

  Shape.sheet(width, height).glued(Edge(0, :east), Edge(0, :west), :plain)
}

// A Möbius band, which is a tube whose joint is flipped.
pub fn Shape.twisted_band(width: Length, height: Length) -> Shape {
  claim is_one_face(result, width, height, east_west: :flipped, north_south: none)
  claim never panics

  Shape.sheet(width, height).glued(Edge(0, :east), Edge(0, :west), :flipped)
}

// A tube whose north edge meets its south edge.
pub fn Shape.torus(width: Length, height: Length) -> Shape {
  claim is_one_face(result, width, height, east_west: :plain, north_south: :plain)
  claim never panics

  Shape.tube(width, height).glued(Edge(0, :north), Edge(0, :south), :plain)
}

// A twisted band whose north edge meets its south edge.
pub fn Shape.klein_bottle(width: Length, height: Length) -> Shape {
  claim is_one_face(result, width, height, east_west: :flipped, north_south: :plain)
  claim never panics

  Shape.twisted_band(width, height).glued(Edge(0, :north), Edge(0, :south), :plain)
}

// The shape is one face of that size, whose opposite edges have those joints, or are open.
pub spec fn is_one_face(
  shape: Shape,
  width: Int,
  height: Int,
  east_west: Joint?,
  north_south: Joint?,
) -> Bool {
  shape.face_count() == 1
    and has_size(shape, 0, width, height)
    and shape.seam(Edge(0, :east)) == seam_to(:west, east_west)
    and shape.seam(Edge(0, :west)) == seam_to(:east, east_west)
    and shape.seam(Edge(0, :north)) == seam_to(:south, north_south)
    and shape.seam(Edge(0, :south)) == seam_to(:north, north_south)
}

spec fn seam_to(side: Direction, joint: Joint?) -> Seam? {
  Seam { other: Edge(0, side), joint: try joint }
}

// The faces of a box or a cube. Seen from outside, they unfold like this, with north up on each:
//
//           top
//     left  front  right  back
//           bottom
pub table BoxFace | number: Int {
  front           | 0
  right           | 1
  back            | 2
  left            | 3
  top             | 4
  bottom          | 5
}

pub fn Shape.cube(size: Length) -> Shape {
  claim is_box(result, size, size, size)
  claim never panics

  Shape.box(size, size, size)
}

// The front is `width` by `height`, and the top is `width` by `depth`.
pub fn Shape.box(width: Length, height: Length, depth: Length) -> Shape {
  claim is_box(result, width, height, depth)
  claim never panics

  var shape = Shape.new()
  front = shape.add_face(width, height)
  right = shape.add_face(depth, height)
  back = shape.add_face(width, height)
  left = shape.add_face(depth, height)
  top = shape.add_face(width, depth)
  bottom = shape.add_face(width, depth)
  shape
    .glued(Edge(front, :east), Edge(right, :west), :plain)
    .glued(Edge(right, :east), Edge(back, :west), :plain)
    .glued(Edge(back, :east), Edge(left, :west), :plain)
    .glued(Edge(left, :east), Edge(front, :west), :plain)
    .glued(Edge(top, :south), Edge(front, :north), :plain)
    .glued(Edge(top, :east), Edge(right, :north), :plain)
    .glued(Edge(top, :north), Edge(back, :north), :plain)
    .glued(Edge(top, :west), Edge(left, :north), :plain)
    .glued(Edge(bottom, :north), Edge(front, :south), :plain)
    .glued(Edge(bottom, :east), Edge(right, :south), :plain)
    .glued(Edge(bottom, :south), Edge(back, :south), :plain)
    .glued(Edge(bottom, :west), Edge(left, :south), :plain)
}

// The shape is six faces of a box's sizes, which are joined as BoxFace's picture folds up.
pub spec fn is_box(shape: Shape, width: Int, height: Int, depth: Int) -> Bool {
  shape.face_count() == 6
    and has_size(shape, BoxFace.front.number, width, height)
    and has_size(shape, BoxFace.back.number, width, height)
    and has_size(shape, BoxFace.right.number, depth, height)
    and has_size(shape, BoxFace.left.number, depth, height)
    and has_size(shape, BoxFace.top.number, width, depth)
    and has_size(shape, BoxFace.bottom.number, width, depth)
    and is_taped_in_ring(shape, :front, next: :right, top_side: :south, bottom_side: :north)
    and is_taped_in_ring(shape, :right, next: :back, top_side: :east, bottom_side: :east)
    and is_taped_in_ring(shape, :back, next: :left, top_side: :north, bottom_side: :south)
    and is_taped_in_ring(shape, :left, next: :front, top_side: :west, bottom_side: :west)
}

// The front, right, back and left make a ring. This one meets the next, the top and the bottom.
spec fn is_taped_in_ring(
  shape: Shape,
  face: BoxFace,
  next: BoxFace,
  top_side: Direction,
  bottom_side: Direction,
) -> Bool {
  is_taped(shape, Edge(face.number, :east), Edge(next.number, :west))
    and is_taped(shape, Edge(face.number, :north), Edge(BoxFace.top.number, top_side))
    and is_taped(shape, Edge(face.number, :south), Edge(BoxFace.bottom.number, bottom_side))
}

spec fn is_taped(shape: Shape, a: Edge, b: Edge) -> Bool {
  shape.seam(a) == Seam { other: b, joint: :plain }
    and shape.seam(b) == Seam { other: a, joint: :plain }
}

fn Shape.glued(take self, a: Edge, b: Edge, joint: Joint) -> Shape {
  @glue(a, b, joint) catch _ {
    panic("a ready-made shape glues only open edges of one length")
  }

  self
}
