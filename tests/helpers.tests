// What the tests of several features share.

import gluedgrids { BoxFace, Cell, Direction, Edge, Joint, Length, Pose, Seam, Shape }

pub fn on_box(face: BoxFace, x: Int, y: Int) -> Cell { Cell { face: face.number, x, y } }

// A cell of a shape that has one face.
pub fn at(x: Int, y: Int) -> Cell { Cell { face: 0, x, y } }

pub fn mirrored(pose: Pose) -> Pose { Pose { ..pose, is_mirrored: true } }

pub fn all_cells(shape: Shape) -> List<Cell> {
  var cells = List<Cell>()
  shape.each_cell(cell => cells.push(cell))
  cells
}

pub fn all_poses(shape: Shape) -> List<Pose> {
  var poses = List<Pose>()
  shape.each_cell(cell => {
    for heading in Direction.all {
      for is_mirrored in [false, true] { poses.push(Pose { cell, heading, is_mirrored }) }
    }
  })

  poses
}

// Puts a pose that a test has drawn on the shape, by wrapping its face, x and y. Any of the shape's
// poses can come out.
pub fn pose_on(shape: Shape, pose: Pose) -> Pose {
  face = pose.cell.face.floor_mod(shape.face_count())
  (x, y) = (pose.cell.x.floor_mod(shape.width(face)), pose.cell.y.floor_mod(shape.height(face)))
  Pose { ..pose, cell: Cell { face, x, y } }
}

pub data FaceLayout { width: Int, height: Int, seams: List<Seam?> }

// All that there is to know about a shape, in a form that an importer can compare.
pub fn layout(shape: Shape) -> List<FaceLayout> {
  List.filled_by(shape.face_count(), face => FaceLayout {
    width: shape.width(face),
    height: shape.height(face),
    seams: Direction.all.map(side => shape.seam(Edge(face, side))),
  })
}

// With so few lengths, many pairs of edges can be glued.
pub type SmallLength = Int where 1 <= it <= 3

// A recipe for any small shape. Each edge picks its partner from the open edges of its length.
pub data Plan { sizes: [(SmallLength, SmallLength); 3], partners: [(u8, Joint)?; 12] }

pub type Scale = Int where 1 <= it <= 100

// Each length is multiplied by `scale`.
pub fn Plan.shape(self, scale: Length = 1) -> Shape {
  var shape = Shape.new(), edges = List<Edge>()
  for (width, height) in @sizes {
    face = shape.add_face(width * scale, height * scale)
    for side in Direction.all { edges.push(Edge(face, side)) }
  }

  for index, edge in edges {
    (pick, joint) = @partners[index] else continue
    if shape.seam(edge) is not none { continue }
    others = edges.filter(other => {
      other != edge and shape.seam(other) is none and shape.length(other) == shape.length(edge)
    })

    if others.is_empty() { continue }
    shape.glue(edge, others[Int(pick) % others.size], joint)
  }

  shape
}

pub fn walk_slowly(shape: Shape, from: Pose, steps: Int) -> Pose? {
  var pose = from
  for _ in 0..steps.abs() {
    pose = try if steps > 0 { shape.step(pose) } else { shape.step_back(pose) }
  }

  pose
}
