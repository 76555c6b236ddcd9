// What a route search keeps for each pose.

import ./pose { Cell, Pose }
import ./shape { Total }

// Every move adds to an effort, even a free turn.
pub data Effort { total: Total, moves: Size }

// A pose, and the effort of one way to it.
pub data Visit { pose: Pose, effort: Effort }

pub fn is_easier(a: Visit, b: Visit) -> Bool {
  (a.effort.total, a.effort.moves) < (b.effort.total, b.effort.moves)
}

// A map from poses to efforts. Poses that differ only in their headings share an entry, which saves
// memory, and keeps a turn's lookup in the cache.
pub type Efforts { by_heading: Map<(Cell, Bool), [Effort?; 4]>, pub readonly size: Size }

pub fn Efforts.new() -> Efforts { Efforts { by_heading: Map(), size: 0 } }

pub fn Efforts.get(self, pose: Pose) -> Effort? {
  (try @by_heading.get((pose.cell, pose.is_mirrored)))[Int(pose.heading)]
}

// Adds the visit unless its pose has an effort, and returns whether it did.
pub inline fn Efforts.add_first(edit self, visit: Visit) -> Bool {
  pose = visit.pose
  edit efforts = @by_heading.get_or_insert((pose.cell, pose.is_mirrored), [none; 4])
  if efforts[Int(pose.heading)] is not none { return false }
  efforts[Int(pose.heading)] = visit.effort
  @size += 1
  true
}
