// Straight lines of many steps.

part of shape

// Takes that many steps forward, or backward if the number is negative. Returns none if an open
// edge is in the way. It crosses a whole face at a time, and goes around a loop at most twice.
pub fn Shape.walk(self, from: Pose, steps: Int) -> Pose? {
  require @has(from.cell)

  claim if result is some(to) { @has(to.cell) }
  claim result == walked(self, from, steps)
  claim terminates
  claim never panics

  if steps >= 0 { return @walk_forward(from, steps) }
  (try @walk_forward(from.turned_around(), -i128(steps))).turned_around()
}

// The size of any Int, including the most negative one.
type Distance = i128 where 0 <= it <= 1 << 63

fn Shape.walk_forward(self, from: Pose, steps: Distance) -> Pose? {
  proved require @has(from.cell)

  claim if result is some(to) { @has(to.cell) }
  claim result == stepped(self, from, steps)

  room = @room_ahead(from)
  proof crosses_face(self, from, steps)
  if steps <= room { return @ahead(from, Int(steps)) }

  // Every step can be undone, so a line that repeats has to come back through its first seam.
  first = try @cross(from)
  left_at_first = steps - room - 1
  var pose = first, left = left_at_first
  loop {
    invariant stepped(self, first, left_at_first - left) == pose
    decreases left

    span = @room_ahead(pose) + 1
    proof steps_add_up(self, first, left_at_first - left, left)
    proof crosses_face(self, pose, left)
    if left < span { return @ahead(pose, Int(left)) }
    proof steps_add_up(self, first, left_at_first - left, span)
    proof crosses_face(self, pose, span)
    pose = try @cross(pose)
    left -= span
    if pose == first {
      lap = left_at_first - left
      proof laps_return(self, first, lap, left / lap + 1)
      left %= lap
    }
  }
}

// The poses along a straight line, for use in a `for`.
pub type Line { shape: read Shape, start: Pose, upcoming: Pose? }
  claim if @upcoming is some(pose) { @shape.has(pose.cell) }

// Returns `from`, and then the pose after each step. The line ends at an open edge, or just before
// it would repeat `from`. It may cross itself on the way, or come through `from`'s cell mirrored.
pub fn Shape.line(self, from: Pose) -> Line {
  require @has(from.cell)

  Line { shape: self, start: from, upcoming: from }
}

pub Line is Iterator {
  fn next(edit self) -> Pose? {
    pose = try @upcoming
    following = @shape.step(pose)
    @upcoming = if following == @start { none } else { following }
    pose
  }
}

// The line on that shape from `start`, which yields `upcoming` next. This lets other modules'
// proofs see how far a line has come.
pub spec fn Line.is_at(self, shape: Shape, start: Pose, upcoming: Pose?) -> Bool {
  identical(@shape, shape) and @start == start and @upcoming == upcoming
}

// Where single steps lead, which is what a walk is proved against.
pub spec fn walked(shape: Shape, from: Pose, steps: Int) -> Pose? {
  if steps >= 0 { return stepped(shape, from, steps) }
  (try stepped(shape, from.turned_around(), -steps)).turned_around()
}

pub spec fn stepped(shape: Shape, from: Pose, steps: Int) -> Pose? {
  if steps <= 0 { return from }
  if not shape.has(from.cell) { return none }
  stepped(shape, try shape.step(from), steps - 1)
}

proof fn crosses_face(shape: Shape, from: Pose, steps: Int) {
  require shape.has(from.cell) and steps >= 0

  spec room = shape.room_ahead(from)
  claim if steps <= room {
    stepped(shape, from, steps) == shape.ahead(from, steps)
  } else if shape.cross(from) is some(next) {
    stepped(shape, from, steps) == stepped(shape, next, steps - room - 1)
  } else {
    stepped(shape, from, steps) is none
  }

  if steps > 0 and room > 0 { crosses_face(shape, shape.ahead(from, 1), steps - 1) }
}

proof fn steps_add_up(shape: Shape, from: Pose, some_steps: Int, more_steps: Int) {
  require some_steps >= 0 and more_steps >= 0

  claim if stepped(shape, from, some_steps) is some(middle) {
    stepped(shape, from, some_steps + more_steps) == stepped(shape, middle, more_steps)
  }

  if some_steps > 0 and shape.has(from.cell) and shape.step(from) is some(next) {
    steps_add_up(shape, next, some_steps - 1, more_steps)
  }
}

proof fn laps_return(shape: Shape, from: Pose, lap: Int, laps: Int) {
  require lap > 0 and laps >= 0 and stepped(shape, from, lap) == from

  claim stepped(shape, from, lap * laps) == from

  if laps > 0 {
    laps_return(shape, from, lap, laps - 1)
    steps_add_up(shape, from, lap, lap * (laps - 1))
  }
}
