// What a route search keeps for each pose.

import ./pose { Cell, Pose }
import ./shape { Total }

// Every move adds to an effort, even a free turn.
internal data Effort { total: Total, moves: Size }

// A pose, and the effort of one way to it.
internal data Visit { pose: Pose, effort: Effort }

internal fn is_easier(a: Visit, b: Visit) -> Bool {
  (a.effort.total, a.effort.moves) < (b.effort.total, b.effort.moves)
}

// A map from poses to efforts. Poses that differ only in their headings share an entry, which saves
// memory, and keeps a turn's lookup in the cache.
internal type Efforts { by_heading: Map<(Cell, Bool), [Effort?; 4]>, pub readonly size: Size }
  // So the size can't overflow, since a map runs out of memory first.
  claim @size == @by_heading.values().sum(known_count)

spec fn known_count(efforts: [Effort?; 4]) -> Int {
  claim 0 <= result <= 4

  Int(efforts[0] is not none)
    + Int(efforts[1] is not none)
    + Int(efforts[2] is not none)
    + Int(efforts[3] is not none)
}

internal fn Efforts.new() -> Efforts {
  claim result.size == 0 and every pose: Pose { result.get(pose) is none }

  Efforts { by_heading: Map(), size: 0 }
}

internal fn Efforts.get(self, pose: Pose) -> Effort? {
  (try @by_heading.get((pose.cell, pose.is_mirrored)))[Int(pose.heading)]
}

// Adds the visit unless its pose has an effort, and returns whether it did.
internal inline fn Efforts.add_first(edit self, visit: Visit) -> Bool {
  spec before = old self
  claim result == (before.get(visit.pose) is none) and @size == before.size + Int(result)
  claim every other: Pose {
    @get(other) == if result and other == visit.pose { visit.effort } else { before.get(other) }
  }

  pose = visit.pose
  edit efforts = @by_heading.get_or_insert((pose.cell, pose.is_mirrored), [none; 4])
  if efforts[Int(pose.heading)] is not none { return false }
  efforts[Int(pose.heading)] = visit.effort
  @size = Size.of(@size + 1) else panic("memory runs out before the count of poses does")
  true
}

// A queue that gives out its easiest visit first. Those that arrive in order skip the heap.
internal type Waiting { in_order: Deque<Visit>, others: Heap<Visit> }
  claim is_heap(@others.items(), is_easier)
  claim every j in 0..@in_order.size {
    every i in 0..j { not is_easier(@in_order.items()[j], @in_order.items()[i]) }
  }

internal fn Waiting.new() -> Waiting {
  claim every visit: Visit { not result.has(visit) }

  Waiting { in_order: Deque(), others: Heap() }
}

internal spec fn Waiting.has(self, visit: Visit) -> Bool {
  @in_order.items().has(visit) or @others.items().has(visit)
}

internal fn Waiting.size(self) -> Int { @in_order.size + @others.size }

// `is_likely_last` is a hint that only affects the speed.
internal fn Waiting.push(edit self, visit: Visit, is_likely_last: Bool) {
  claim every other: Visit { @has(other) == (other == visit or (old self).has(other)) }

  if is_likely_last and not (@in_order.last() is some(last) and is_easier(visit, last)) {
    @in_order.push_back(visit)
  } else {
    @others.push(visit, is_easier)
  }
}

internal inline fn Waiting.pop(edit self) -> Visit? {
  spec before = old self
  claim if result is some(easiest) {
    before.has(easiest) and every other: Visit {
      (other == easiest or @has(other) == before.has(other))
        and not (before.has(other) and is_easier(other, easiest))
    }
  } else {
    every other: Visit { not before.has(other) }
  }

  first = @in_order.first() else return @others.pop(is_easier)
  if @others.peek() is some(other) and is_easier(other, first) { return @others.pop(is_easier) }
  @in_order.pop_front()
}
