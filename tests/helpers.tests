import gluedgrids { Direction, Pose, Shape }

pub fn all_poses(shape: Shape) -> List<Pose> {
  var poses = List<Pose>()
  shape.each_cell(cell => {
    for heading in Direction.all {
      for is_mirrored in [false, true] { poses.push(Pose { cell, heading, is_mirrored }) }
    }
  })

  poses
}
