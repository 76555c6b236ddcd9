// Rectangular grids joined edge to edge, with steps and neighborhoods that turn correctly across
// every seam.

pub module

import ./src/patch
import ./src/pose
import ./src/shape
import ./src/surface

must only panic explicitly

pub type Direction = pose.Direction
pub type Cell = pose.Cell
pub type Pose = pose.Pose

pub type Shape = shape.Shape
pub type Length = shape.Length
pub type Edge = shape.Edge
pub type Joint = shape.Joint
pub type Seam = shape.Seam
pub type GlueError = shape.GlueError
pub type ResizeError = shape.ResizeError
pub type BoxFace = shape.BoxFace
pub type Line = shape.Line

pub type Surface<T: Owned> = surface.Surface<T>
pub type Patch<T: Owned> = patch.Patch<T>
pub type Window = patch.Window
pub type TextError = patch.TextError

pub type Place = shape.Place
pub type Routes = shape.Routes  // An ambiguous place's two ends, which are unrelated to `Route`.
pub type Sample<T: Owned> = surface.Sample<T>
pub type Misfit = surface.Misfit
pub type MisfitReason = surface.MisfitReason

pub type Cost = shape.Cost
pub type Total = shape.Total
pub type Spread = shape.Spread
pub type Reach = shape.Reach
pub type Goal = shape.Goal
pub type Move = shape.Move
pub type Route = shape.Route
