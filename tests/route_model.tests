// Compares routes with a slow model, which is written from the rules alone.

import gluedgrids { Goal, Move, Pose, Surface }
import ./helpers { Plan, all_poses, pose_on }
import ./search_helpers { SmallBudget, Terrain }

const preferred: [Move; 3] = [:forward, :right, :left]

// The total, the number of moves, and the place of each in `preferred`. The least is the best.
type Score = (i128, Int, List<Int>)

// The pose after the move, and what it costs.
fn play(costs: Surface<Int?>, turn_cost: Int, pose: Pose, move: Move) -> (Pose, Int)? {
  match move {
    :forward => {
      to = try costs.shape.step(pose)
      (to, try costs.at(to.cell))
    }
    :right => (pose.turned_right(), turn_cost)
    :left => (pose.turned_left(), turn_cost)
  }
}

// The best route from every pose, found by trying each move in front of each known route until none
// helps.
fn best_routes(costs: Surface<Int?>, turn_cost: Int, goal: Goal) -> Map<Pose, Score> {
  poses = all_poses(costs.shape)
  var best = Map<Pose, Score>(), has_changed = true
  for pose in poses {
    if goal == :pose(pose) or goal == :cell(pose.cell) { best[pose] = (0, 0, []) }
  }

  while has_changed {
    has_changed = false
    for pose in poses {
      for place, move in preferred {
        (to, cost) = play(costs, turn_cost, pose, move) else continue
        (total, count, rest) = best.get(to) else continue
        first: List<Int> = [place]
        score: Score = (total + cost, count + 1, first + rest)
        if best.get(pose) is some(known) and known <= score { continue }
        best[pose] = score
        has_changed = true
      }
    }
  }

  best
}

test "a route agrees with the model" (
  plan: Plan,
  seed: u32,
  starts: [Pose; 6],
  finish: Pose,
  small: SmallBudget,
) {
  shape = plan.shape()
  costs = each(Terrain.all).costs(shape, seed)
  turn_cost = each(0, 1, 3, Int.max_value() / 2)
  end = pose_on(shape, finish)
  goal = each(Goal.cell(end.cell), Goal.pose(end))
  best = best_routes(costs, turn_cost, goal)

  for start in starts {
    from = pose_on(shape, start)
    for budget in [Int(small), Int.max_value()] {
      found = shape.route(from, goal, cell => costs.at(cell), turn_cost, budget)
      expect costs.route(from, goal, cost => cost, turn_cost, budget) == found
      expect (found is not none) == (best.get(from) is some(score) and score.0 <= budget)
      route = found else continue
      (total, count, places) = best[from]
      expect route.total == total and route.moves == places.map(place => preferred[place])
      expect route.poses.size == count

      var pose = from, paid = 0
      for index, move in route.moves {
        (to, cost) = play(costs, turn_cost, pose, move) else panic("a route hit a wall or an edge")
        expect route.poses[index] == to
        pose = to
        paid += cost
      }

      expect paid == route.total and (goal == :pose(pose) or goal == :cell(pose.cell))
    }
  }
}
