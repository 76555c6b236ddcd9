// Follows a line to its end, as a caller's `for` does.

part of proved

// Returns the poses that the line yields. The list is only there for the proof, so the loop can't
// end by running out of memory.
pub fn follow_line(shape: Shape, from: Pose) -> ProofOnly<List<Pose>> {
  require shape.has(from.cell)

  claim is_path(shape, from, result) and result.size > 0

  // It doesn't stop early, and it doesn't go on too long.
  claim after_path(shape, from, result) is none or after_path(shape, from, result) == from
  claim has_no_repeat(result)
  claim terminates
  claim never panics

  var poses: ProofOnly<List<Pose>> = proof_only([])
  for pose in shape.line(from) {
    spec next = after_path(shape, from, poses)

    // The poses so far are all different, and there are only so many, which is why the loop ends.
    invariant is_path(shape, from, poses) and has_no_repeat(poses)
    invariant _rest.is_at(shape, from, if poses.size > 0 and next == from { none } else { next })
    decreases pose_limit() - poses.size

    proof only_the_start_repeats(shape, from, poses)
    poses = proof_only(poses + [pose])
    proof poses_run_out(shape, poses)
  }

  poses
}

// The poses begin with `from`, and each of the others is one step after the one before.
spec fn is_path(shape: Shape, from: Pose, poses: [Pose]) -> Bool {
  (every pose in poses { shape.has(pose.cell) })
    and (poses.size == 0 or poses[0] == from)
    and every at in 1..poses.size { shape.step(poses[at - 1]) == poses[at] }
}

spec fn after_path(shape: Shape, from: Pose, poses: [Pose]) -> Pose? {
  final = poses.last() else return from
  if shape.has(final.cell) { shape.step(final) } else { none }
}

spec fn has_no_repeat(poses: [Pose]) -> Bool {
  every later in 0..poses.size {
    every earlier in 0..later { poses[earlier] != poses[later] }
  }
}

// Every step can be undone, so no pose is reached from two others.
proof fn only_the_start_repeats(shape: Shape, from: Pose, poses: [Pose]) {
  require is_path(shape, from, poses) and has_no_repeat(poses)

  claim every at in 1..poses.size { after_path(shape, from, poses) != poses[at] } by {
    stepping_back_restores_the_pose(shape, poses[at - 1])
    stepping_back_restores_the_pose(shape, poses[poses.size - 1])
  }
}

spec fn pose_limit() -> Int { 8 << 189 }

// Gives each pose on a shape a different number.
spec fn pose_number(pose: Pose) -> Int {
  cell = (pose.cell.face << 126) + (pose.cell.x << 63) + pose.cell.y
  8 * cell + 2 * Int(pose.heading) + if pose.is_mirrored { 1 } else { 0 }
}

proof fn poses_run_out(shape: Shape, poses: [Pose]) {
  require has_no_repeat(poses), every pose in poses { shape.has(pose.cell) }

  claim poses.size <= pose_limit()

  pigeonhole_in_range(poses, pose => pose_number(pose), 0, pose_limit())
}
