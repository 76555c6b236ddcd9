// Compares the ready-made shapes with models that know nothing of seams.

import gluedgrids { BoxFace, Direction, Edge, Length, Pose, Shape }
import ./helpers { all_poses }

fn unit(heading: Direction) -> (Int, Int) {
  match heading {
    :north => (0, -1)
    :east => (1, 0)
    :south => (0, 1)
    :west => (-1, 0)
  }
}

test "each shape of one face wraps its coordinates in its own way" {
  (shape, wraps_x, wraps_y, is_twisted) = each(
    (Shape.sheet(4, 3), false, false, false),
    (Shape.tube(4, 3), true, false, false),
    (Shape.twisted_band(4, 3), true, false, true),
    (Shape.torus(4, 3), true, true, false),
    (Shape.klein_bottle(4, 3), true, true, true),
  )

  poses = all_poses(shape)
  expect poses.size == 4 * 3 * 8
  for from in poses {
    (dx, dy) = unit(from.heading)
    (x, y) = (from.cell.x + dx, from.cell.y + dy)
    (leaves_x, leaves_y) = (not 0 <= x < 4, not 0 <= y < 3)
    if (leaves_x and not wraps_x) or (leaves_y and not wraps_y) {
      expect shape.step(from) is none
      continue
    }

    flips = leaves_x and is_twisted
    to = Pose(0, x.floor_mod(4), if flips { 2 - y } else { y.floor_mod(3) }, from.heading)
    expect shape.step(from) == Pose { ..to, is_mirrored: from.is_mirrored != flips }
  }
}

test "each shape has the sizes that were asked for" (width: Length, height: Length, depth: Length) {
  makers = [Shape.sheet, Shape.tube, Shape.twisted_band, Shape.torus, Shape.klein_bottle]
  for make in makers { expect sizes(make(width, height)) == [(width, height)] }

  front = (width, height)
  side = (depth, height)
  top = (width, depth)
  expect sizes(Shape.box(width, height, depth)) == [front, side, front, side, top, top]
  expect sizes(Shape.cube(width)) == List.filled(6, (width, width))
}

fn sizes(shape: Shape) -> List<(Length, Length)> {
  List.filled_by(shape.face_count(), face => (shape.width(face), shape.height(face)))
}

test "a box of any size has no open edge" (width: Length, height: Length, depth: Length) {
  box = Shape.box(width, height, depth)
  for face in 0..6 {
    for side in Direction.all { expect box.seam(Edge(face, side))?.joint == :plain }
  }
}

// A vector in space, where x is to the right, y is down and z is away from the viewer.
data Vector { x: Int = 0, y: Int = 0, z: Int = 0 }

fn Vector.plus(self, other: Vector, times: Int) -> Vector {
  Vector { x: @x + other.x * times, y: @y + other.y * times, z: @z + other.z * times }
}

// Where a face of a 2 by 3 by 4 box is in space. A cell is two units wide, so that its center is a
// whole number.
data Placement { north_west: Vector, east: Vector, south: Vector, inward: Vector }

fn placement(face: BoxFace) -> Placement {
  (right, down, away) = (Vector { x: 1 }, Vector { y: 1 }, Vector { z: 1 })
  (left, up, near) = (Vector { x: -1 }, Vector { y: -1 }, Vector { z: -1 })
  (north_west, east, south, inward) = match face {
    :front => (Vector {}, right, down, away)
    :right => (Vector { x: 4 }, away, down, left)
    :back => (Vector { x: 4, z: 8 }, left, down, near)
    :left => (Vector { z: 8 }, near, down, right)
    :top => (Vector { z: 8 }, right, near, down)
    :bottom => (Vector { y: 6 }, right, away, up)
  }

  Placement { north_west, east, south, inward }
}

data Ant { position: Vector, forward: Vector, inward: Vector }

fn ant_at(pose: Pose) -> Ant {
  face = BoxFace.all.first_where(face => face.number == pose.cell.face) else panic("no such face")
  Placement { north_west, east, south, inward } = placement(face)
  (dx, dy) = unit(pose.heading)
  Ant {
    position: north_west.plus(east, 2 * pose.cell.x + 1).plus(south, 2 * pose.cell.y + 1),
    forward: Vector {}.plus(east, dx).plus(south, dy),
    inward,
  }
}

fn crawled(ant: Ant) -> Ant {
  next = ant.position.plus(ant.forward, 2)
  if 0 <= next.x <= 4 and 0 <= next.y <= 6 and 0 <= next.z <= 8 {
    return Ant { ..ant, position: next }
  }

  Ant {
    position: ant.position.plus(ant.forward, 1).plus(ant.inward, 1),
    forward: ant.inward,
    inward: Vector {}.plus(ant.forward, -1),
  }
}

test "every step on a box is what an ant would do on a solid one" {
  box = Shape.box(2, 3, 4)
  poses = all_poses(box)
  expect poses.size == 2 * (2 * 3 + 3 * 4 + 4 * 2) * 8
  for from in poses {
    to = box.step(from) else panic("a box has no open edge")
    expect ant_at(to) == crawled(ant_at(from))
    expect to.is_mirrored == from.is_mirrored
  }
}
