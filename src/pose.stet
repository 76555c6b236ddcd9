// Positions and headings. Nothing here knows how large a face is, or what it's glued to.

// A direction on one face, where north is toward row 0 and west is toward column 0. It also names
// the side of the face that lies that way.
pub table Direction | opposite: Direction | clockwise: Direction {
  north             | :south              | :east
  east              | :west               | :south
  south             | :north              | :west
  west              | :east               | :north
}

// Faces are numbered from 0. On each, x counts columns from the west and y rows from the north.
pub data Cell { face: Int, x: Int, y: Int }

// Where a walker stands, and which way it faces. A walker that has crossed an odd number of flipped
// joints is mirrored, so its right hand is counterclockwise from its heading as the face is drawn.
pub data Pose { cell: Cell, heading: Direction = :north, is_mirrored: Bool = false }

pub fn Pose.new(face: Int, x: Int, y: Int, heading: Direction = :north) -> Pose {
  Pose { cell: Cell { face, x, y }, heading }
}

// Turns toward the walker's own right hand.
pub fn Pose.turned_right(self) -> Pose {
  Pose {
    ..self,
    heading: if @is_mirrored { @heading.clockwise.opposite } else { @heading.clockwise },
  }
}

pub fn Pose.turned_left(self) -> Pose {
  claim result.turned_right() == self

  @turned_right().turned_around()
}

pub fn Pose.turned_around(self) -> Pose { Pose { ..self, heading: @heading.opposite } }
