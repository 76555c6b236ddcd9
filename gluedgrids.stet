// Rectangular grids joined edge to edge, with steps and neighborhoods that turn correctly across
// every seam.

pub module

import ./src/pose

must only panic explicitly

pub type Direction = pose.Direction
pub type Cell = pose.Cell
pub type Pose = pose.Pose
