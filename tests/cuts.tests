// Seams make no difference to a search.

import gluedgrids { Cell, Direction, Edge, Goal, Joint, Pose, Shape, Surface }
import random
import ./helpers { Plan, all_cells, all_poses, mirrored, pose_on }
import ./search_helpers { Terrain }

// A shape that's been cut up and glued back, and where each pose of the whole one is on it.
data Cut { shape: Shape, poses: Map<Pose, Pose> }

fn Cut.cell(self, whole: Cell) -> Cell { @poses[Pose { cell: whole }].cell }

// A spread's starts, and the two ends of a route for each turn cost.
data Searches { starts: [Pose; 3], ends: [(Pose, Pose); 3] }

fn expect_same_searches(costs: Surface<Int?>, cut: Cut, searches: Searches) {
  cells = all_cells(costs.shape)
  var cut_costs = Surface<Int?>.filled(cut.shape, none)
  for cell in cells { cut_costs.set(cut.cell(cell), costs.at(cell)) }

  starts = searches.starts.map(start => pose_on(costs.shape, start).cell)
  spread = costs.spread(starts, cost => cost)
  cut_spread = cut_costs.spread(starts.map(start => cut.cell(start)), cost => cost)
  for cell in cells {
    (reach, cut_reach) = (spread.get(cell), cut_spread.get(cut.cell(cell)))
    expect reach?.total == cut_reach?.total and reach?.nearest == cut_reach?.nearest
  }

  for index, turn_cost in [0, 1, 3] {
    (start, end) = searches.ends[index]
    (from, to) = (pose_on(costs.shape, start), pose_on(costs.shape, end))
    goals: [(Goal, Goal); 2] = [
      (:cell(to.cell), :cell(cut.cell(to.cell))),
      (:pose(to), :pose(cut.poses[to])),
    ]

    for (goal, cut_goal) in goals {
      route = costs.route(from, goal, cost => cost, turn_cost)
      cut_route = cut_costs.route(cut.poses[from], cut_goal, cost => cost, turn_cost)
      expect route?.moves == cut_route?.moves and route?.total == cut_route?.total
    }
  }
}

// Cuts a shape of one face just west of a column.
fn cut_in_two(whole: Shape, column: Int) -> Cut {
  var shape = Shape.new()
  west = shape.add_face(column, whole.height(0))
  east = shape.add_face(whole.width(0) - column, whole.height(0))
  shape.glue(Edge(west, :east), Edge(east, :west))
  if whole.seam(Edge(0, :east)) is some(seam) {
    shape.glue(Edge(east, :east), Edge(west, :west), seam.joint)
  }

  if whole.seam(Edge(0, :north)) is not none {
    for face in [west, east] { shape.glue(Edge(face, :north), Edge(face, :south)) }
  }

  poses = Map.of(all_poses(whole), pose => {
    moved = Pose { ..pose, cell: Cell { ..pose.cell, face: east, x: pose.cell.x - column } }
    (pose, if pose.cell.x < column { pose } else { moved })
  })

  Cut { shape, poses }
}

test "cutting a face in two changes no total, nearest start or move" (
  seed: u32,
  terrain: Terrain,
  searches: Searches,
) {
  whole = each(
    Shape.sheet(5, 4),
    Shape.tube(5, 4),
    Shape.twisted_band(5, 4),
    Shape.torus(5, 4),
    Shape.klein_bottle(5, 4),
  )

  expect_same_searches(terrain.costs(whole, seed), cut_in_two(whole, each(1..5)), searches)
}

// Makes a face of each cell. Each is turned at random, and may be turned over.
fn dice(whole: Shape, seed: u32) -> Cut {
  var shape = Shape.new(), poses = Map<Pose, Pose>(), rng = random.new(seed)
  for cell in all_cells(whole) {
    face = shape.add_face(1, 1)
    var pose = Pose { cell }
    var moved = Pose {
      ..Pose(face, 0, 0, Direction.all[rng.below(4)]),
      is_mirrored: rng.below(2) == 0,
    }

    for _ in 0..4 {
      poses[pose] = moved
      poses[mirrored(pose)] = Pose { ..moved, is_mirrored: not moved.is_mirrored }
      pose = pose.turned_right()
      moved = moved.turned_right()
    }
  }

  for pose, from in poses {
    to = poses[whole.step(pose) else continue]
    exit = Edge(from.cell.face, from.heading)
    joint: Joint = if from.is_mirrored == to.is_mirrored { :plain } else { :flipped }
    if shape.seam(exit) is none {
      shape.glue(exit, Edge(to.cell.face, to.heading.opposite), joint)
    }
  }

  Cut { shape, poses }
}

test "cutting any shape into single cells changes no total, nearest start or move" (
  plan: Plan,
  seed: u32,
  searches: Searches,
) {
  whole = each(plan.shape(), Shape.box(2, 3, 1))
  expect_same_searches(each(Terrain.all).costs(whole, seed), dice(whole, seed), searches)
}
