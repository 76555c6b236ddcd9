// Compares the ready-made shapes, at every size, with models that know nothing of seams. Each of
// their functions claims that its result meets the `require` here.

part of proved

// A step past a glued edge wraps around. A flipped joint also reverses the other coordinate.
pub proof fn one_face_wraps_around(
  shape: Shape,
  width: Int,
  height: Int,
  east_west: Joint?,
  north_south: Joint?,
  from: Pose,
) {
  require is_one_face(shape, width, height, east_west, north_south) and shape.has(from.cell)

  spec x = from.cell.x + match from.heading {
    :east => 1
    :west => -1
    else => 0
  }

  spec y = from.cell.y + match from.heading {
    :south => 1
    :north => -1
    else => 0
  }

  spec (leaves_x, leaves_y) = (not 0 <= x < width, not 0 <= y < height)
  spec joint = if leaves_x { east_west } else if leaves_y { north_south } else { some(Joint.plain) }
  spec flips = joint == :flipped

  claim (shape.step(from) is none) == (joint is none)
  claim if shape.step(from) is some(to) {
    to.cell.x == (if flips and leaves_y { width - 1 - x } else { wrapped(x, width) })
      and to.cell.y == (if flips and leaves_x { height - 1 - y } else { wrapped(y, height) })
      and to.heading == from.heading
      and to.is_mirrored == (from.is_mirrored != flips)
  }
}

spec fn wrapped(at: Int, length: Int) -> Int {
  if at < 0 { at + length } else if at >= length { at - length } else { at }
}

pub proof fn a_box_is_closed(box: Shape, width: Int, height: Int, depth: Int, edge: Edge) {
  require is_box(box, width, height, depth) and box.has_face(edge.face)

  claim box.seam(edge)?.joint == :plain
}

// Every step on a box is what an ant would do on a solid one.
pub proof fn a_box_is_solid(box: Shape, width: Int, height: Int, depth: Int, from: Pose) {
  require is_box(box, width, height, depth) and box.has(from.cell)

  spec far = Vector { x: 2 * width, y: 2 * height, z: 2 * depth }
  claim box.step(from) is some(to)
    and ant_at(to, far) == crawled(ant_at(from, far), far)
    and to.is_mirrored == from.is_mirrored
}

// In space, x is to the right, y is down and z is away from the viewer. The box reaches from 0 to
// its far corner. A cell is two units wide, so that its center is a whole number.
spec data Vector { x: Int = 0, y: Int = 0, z: Int = 0 }

spec fn Vector.plus(self, other: Vector) -> Vector {
  Vector { x: @x + other.x, y: @y + other.y, z: @z + other.z }
}

spec fn Vector.negated(self) -> Vector { Vector { x: -@x, y: -@y, z: -@z } }

spec data Ant { position: Vector, forward: Vector, inward: Vector }

spec fn ant_at(pose: Pose, far: Vector) -> Ant {
  (u, v) = (2 * pose.cell.x + 1, 2 * pose.cell.y + 1)
  (right, down, away) = (Vector { x: 1 }, Vector { y: 1 }, Vector { z: 1 })
  (left, up, near) = (right.negated(), down.negated(), away.negated())

  // The faces are the front, right, back, left, top and bottom.
  (position, east, south, inward) = match pose.cell.face {
    0 => (Vector { x: u, y: v }, right, down, away)
    1 => (Vector { x: far.x, y: v, z: u }, away, down, left)
    2 => (Vector { x: far.x - u, y: v, z: far.z }, left, down, near)
    3 => (Vector { y: v, z: far.z - u }, near, down, right)
    4 => (Vector { x: u, z: far.z - v }, right, near, down)
    else => (Vector { x: u, y: far.y, z: v }, right, away, up)
  }

  forward = match pose.heading {
    :north => south.negated()
    :east => east
    :south => south
    :west => east.negated()
  }

  Ant { position, forward, inward }
}

// The ant goes half a cell, turns down over the edge if it has come to one, and goes another half.
spec fn crawled(ant: Ant, far: Vector) -> Ant {
  halfway = ant.position.plus(ant.forward)
  ahead = halfway.plus(ant.forward)
  if 0 <= ahead.x <= far.x and 0 <= ahead.y <= far.y and 0 <= ahead.z <= far.z {
    return Ant { ..ant, position: ahead }
  }

  Ant { position: halfway.plus(ant.inward), forward: ant.inward, inward: ant.forward.negated() }
}
