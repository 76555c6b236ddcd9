// What a route search keeps for each pose.

import ./pose { Cell, Pose }
import ./shape { Total }

// Every move adds to an effort, even a free turn.
internal data Effort { total: Total, moves: Size }

// A pose, and the effort of one way to it.
internal data Visit { pose: Pose, effort: Effort }

internal fn is_easier(a: Visit, b: Visit) -> Bool {
  (a.effort.total, a.effort.moves) < (b.effort.total, b.effort.moves)
}

// A map from poses to efforts. Poses that differ only in their headings share an entry, which saves
// memory, and keeps a turn's lookup in the cache.
internal type Efforts { by_heading: Map<(Cell, Bool), [Effort?; 4]>, pub readonly size: Size }

internal fn Efforts.new() -> Efforts { Efforts { by_heading: Map(), size: 0 } }

internal fn Efforts.get(self, pose: Pose) -> Effort? {
  (try @by_heading.get((pose.cell, pose.is_mirrored)))[Int(pose.heading)]
}

// Adds the visit unless its pose has an effort, and returns whether it did.
internal inline fn Efforts.add_first(edit self, visit: Visit) -> Bool {
  pose = visit.pose
  edit efforts = @by_heading.get_or_insert((pose.cell, pose.is_mirrored), [none; 4])
  if efforts[Int(pose.heading)] is not none { return false }
  efforts[Int(pose.heading)] = visit.effort
  @size += 1
  true
}

// A queue that gives out its easiest visit first. Those that arrive in order skip the heap.
internal type Waiting { in_order: Deque<Visit>, others: Heap<Visit> }

internal fn Waiting.new() -> Waiting { Waiting { in_order: Deque(), others: Heap() } }

internal fn Waiting.size(self) -> Int { @in_order.size + @others.size }

// `is_likely_last` is a hint that only affects the speed.
internal fn Waiting.push(edit self, visit: Visit, is_likely_last: Bool) {
  if is_likely_last and not (@in_order.last() is some(last) and is_easier(visit, last)) {
    @in_order.push_back(visit)
  } else {
    @others.push(visit, is_easier)
  }
}

internal inline fn Waiting.pop(edit self) -> Visit? {
  first = @in_order.first() else return @others.pop(is_easier)
  if @others.peek() is some(other) and is_easier(other, first) { return @others.pop(is_easier) }
  @in_order.pop_front()
}
