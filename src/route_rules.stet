// Says what a route has to be, for its claims. None of this runs. It's already in terms of ordinary
// steps and turns, so routes need no file of laws in proofs/.

part of shape

// The answer is a real route or none, and no list of moves beats it.
spec fn is_right_route(
  shape: Shape,
  from: Pose,
  goal: Goal,
  cost_of: fn(Cell) -> Cost?,
  turn_cost: Total,
  budget: Total,
  answer: Route?,
) -> Bool {
  Trip { shape, from, goal, turn_cost, budget }.is_answer(cost_of, answer)
}

spec fn Trip.is_answer(self, cost_of: fn(Cell) -> Cost?, answer: Route?) -> Bool {
  (if answer is some(route) { @is_real(cost_of, route) })
    and every moves: [Move] { not @is_beaten_by(cost_of, answer, moves) }
}

// Where a move leads, and what it costs.
spec data Played { pose: Pose, cost: Total }

// Returns none at an open edge or a wall.
spec fn Trip.played(self, cost_of: fn(Cell) -> Cost?, pose: Pose, move: Move) -> Played? {
  opaque

  claim if result is some(to) { @shape.has(pose.cell) and @shape.has(to.pose.cell) }

  if not @shape.has(pose.cell) { return none }
  match move {
    :forward => {
      to = try @shape.step(pose)
      Played { pose: to, cost: try cost_of(to.cell) }
    }
    :right => Played { pose: pose.turned_right(), cost: @turn_cost }
    :left => Played { pose: pose.turned_left(), cost: @turn_cost }
  }
}

spec fn Trip.is_done(self, pose: Pose) -> Bool { @goal == :pose(pose) or @goal == :cell(pose.cell) }

// What the moves cost from that pose. Returns none unless they can all be made, and end at the
// goal.
spec fn Trip.price(self, cost_of: fn(Cell) -> Cost?, pose: Pose, moves: [Move]) -> Int? {
  claim if result is some(total) { total >= 0 }

  if moves.size == 0 {
    return if @is_done(pose) { 0 } else { none }
  }

  first = try @played(cost_of, pose, moves[0])
  first.cost + try @price(cost_of, first.pose, moves[1..])
}

// Replaying the route goes through its poses to the goal, and costs just its total.
spec fn Trip.is_real(self, cost_of: fn(Cell) -> Cost?, route: Route) -> Bool {
  @price(cost_of, @from, route.moves) == route.total
    and route.total <= @budget
    and @are_poses_after(cost_of, route.moves, route.poses)
}

spec fn Trip.are_poses_after(
  self,
  cost_of: fn(Cell) -> Cost?,
  moves: [Move],
  poses: [Pose],
) -> Bool {
  poses.size == moves.size and every i in 0..moves.size {
    @played(cost_of, if i == 0 { @from } else { poses[i - 1] }, moves[i])?.pose == poses[i]
  }
}

// Whether the moves reach the goal within the budget, and should have been the answer instead.
spec fn Trip.is_beaten_by(self, cost_of: fn(Cell) -> Cost?, answer: Route?, moves: [Move]) -> Bool {
  total = @price(cost_of, @from, moves) else return false
  route = answer else return total <= @budget
  if total != route.total { return total < route.total }
  if moves.size != route.moves.size { return moves.size < route.moves.size }
  is_preferred(moves, route.moves)
}

// At the first move where they differ, forward beats right, and right beats left.
spec fn is_preferred(a: [Move], b: [Move]) -> Bool {
  if a.size == 0 or b.size == 0 { return false }
  if a[0] == b[0] { is_preferred(a[1..], b[1..]) } else { a[0] == :forward or b[0] == :left }
}
