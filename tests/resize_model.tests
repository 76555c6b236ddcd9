import gluedgrids { Direction, Edge, Shape }
import ./helpers { FaceLayout, Plan, SmallLength, all_poses, layout }

// Builds the whole shape again, face by face and seam by seam. Returns none if a glue is refused.
fn rebuilt(faces: [FaceLayout]) -> Shape? {
  var shape = Shape.new()
  for face in faces { _ = shape.add_face(face.width, face.height) }
  for number, face in faces {
    for side in Direction.all {
      seam = face.seams[Int(side)] else continue
      if shape.seam(Edge(number, side)) == seam { continue }
      shape.glue(Edge(number, side), seam.other, seam.joint) catch _ { return none }
    }
  }

  shape
}

type PlanFace = Int where 0 <= it < 3

test "resizing is like building the shape again" (
  plan: Plan,
  resizes: [(PlanFace, SmallLength, SmallLength)],
) {
  var shape = plan.shape()
  for (face, width, height) in resizes {
    before = layout(shape)
    var wanted = copy before
    wanted[face] = FaceLayout { ..before[face], width, height }

    if rebuilt(wanted) is some(model) {
      shape.resize(face, width, height)
      expect layout(shape) == wanted
      expect all_poses(shape).map(pose => shape.step(pose))
        == all_poses(model).map(pose => model.step(pose))
    } else {
      expect shape.resize(face, width, height) fails :different_lengths(_, _, _, _)
      expect layout(shape) == before
    }
  }
}
