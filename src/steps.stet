// Single steps, on a face and across its seams.

part of shape

// Moves one cell forward. Returns none if that would cross an open edge.
pub fn Shape.step(self, from: Pose) -> Pose? {
  require @has(from.cell)

  claim if result is some(to) { @has(to.cell) }

  if @room_ahead(from) > 0 { @ahead(from, 1) } else { @cross(from) }
}

// Moves one cell backward without turning, which undoes a step.
pub fn Shape.step_back(self, from: Pose) -> Pose? {
  require @has(from.cell)

  (try @step(from.turned_around())).turned_around()
}

// Release trick: this range shows that a walk ends. See RELEASE_TRICKS.md.
type Room = Int where it >= 0

// How many steps forward stay on the same face.
fn Shape.room_ahead(self, pose: Pose) -> Room {
  proved require @has(pose.cell)

  Cell { face, x, y } = pose.cell
  match pose.heading {
    :north => y
    :east => @width(face) - 1 - x
    :south => @height(face) - 1 - y
    :west => x
  }
}

// Moves forward without leaving the face.
fn Shape.ahead(self, pose: Pose, steps: Int) -> Pose {
  proved require @has(pose.cell) and 0 <= steps <= @room_ahead(pose)

  Cell { face, x, y } = pose.cell
  cell = match pose.heading {
    :north => Cell { face, x, y: y - steps }
    :east => Cell { face, x: x + steps, y }
    :south => Cell { face, x, y: y + steps }
    :west => Cell { face, x: x - steps, y }
  }

  Pose { ..pose, cell }
}

// Returns the first pose beyond the edge that lies ahead, however far off that edge is.
fn Shape.cross(self, from: Pose) -> Pose? {
  proved require @has(from.cell)

  claim if result is some(to) { @has(to.cell) }

  exit = Edge(from.cell.face, from.heading)
  Seam { other: entry, joint } = try @seam(exit)

  // Two faces that lie side by side, fronts up, go clockwise in opposite ways along their seam.
  position = @position_along(exit, from.cell)
  is_flipped = joint == :flipped
  Pose {
    cell: @cell_along(entry, if is_flipped { position } else { @length(entry) - 1 - position }),
    heading: entry.side.opposite,
    is_mirrored: from.is_mirrored != is_flipped,
  }
}

// Positions along an edge count from 0, going clockwise around its face.
fn Shape.position_along(self, edge: Edge, cell: Cell) -> Int {
  proved require @has(cell) and cell.face == edge.face

  match edge.side {
    :north => cell.x
    :east => cell.y
    :south => @length(edge) - 1 - cell.x
    :west => @length(edge) - 1 - cell.y
  }
}

fn Shape.cell_along(self, edge: Edge, position: Int) -> Cell {
  proved require @has_face(edge.face) and 0 <= position < @length(edge)

  face = edge.face
  (last_x, last_y) = (@width(face) - 1, @height(face) - 1)
  match edge.side {
    :north => Cell { face, x: position, y: 0 }
    :east => Cell { face, x: last_x, y: position }
    :south => Cell { face, x: last_x - position, y: last_y }
    :west => Cell { face, x: 0, y: last_y - position }
  }
}
