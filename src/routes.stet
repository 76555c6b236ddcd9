// Cheapest routes for a walker that has to turn. The search has three passes:
// 1. Go outward from the start, cheapest first, to learn the least effort for each pose.
// 2. Go back from the goal, to mark the poses that are on some best route.
// 3. Go forward through those, taking the first move that stays on one.
// The last two settle ties, which the first could only do by comparing whole routes.

part of shape

// The turns go by the walker's own hands. In a tie between routes, the earlier case wins.
pub type Move = forward | right | left

// A cell is reached with any heading and handedness, and a pose only exactly.
pub type Goal = cell(Cell) | pose(Pose)

// `poses` has the pose after each move, so it doesn't begin with the start.
pub data Route { moves: List<Move>, poses: List<Pose>, total: Total }

// Returns the route with the least total, and of those the one with the fewest moves. Of those, at
// the first move that differs, forward beats right and right beats left. Returns none if there's no
// route within the budget.
pub fn Shape.route(
  self,
  from: Pose,
  goal: Goal,
  cost_of: pure fn(Cell) -> Cost?,
  turn_cost: Total = 0,
  budget: Total = Int.max_value(),
) -> Route? {
  require @has(from.cell) and @has(goal.on_cell())

  // A search would have to try every cell in reach to find this out.
  if goal.on_cell() != from.cell and cost_of(goal.on_cell()) is none { return none }

  trip = Trip { shape: self, from, goal, turn_cost, budget }
  Survey { efforts, best } = try trip.survey(cost_of)
  trip.follow(trip.best_visits(efforts, best, cost_of), best, cost_of)
}

// The cell where a route to this goal ends.
pub fn Goal.on_cell(self) -> Cell {
  match self {
    :cell(cell) => cell
    :pose(pose) => pose.cell
  }
}

fn Goal.has(self, pose: Pose) -> Bool {
  match self {
    :cell(cell) => pose.cell == cell
    :pose(exact) => pose == exact
  }
}

// All of a route's question but the costs, since a closure can't be stored.
data Trip { shape: read Shape, from: Pose, goal: Goal, turn_cost: Total, budget: Total }

fn Trip.start(self) -> Visit { Visit { pose: @from, effort: Effort { total: 0, moves: 0 } } }

// Returns none if an open edge, a wall or the budget rules the move out.
fn Trip.after(self, visit: Visit, move: Move, cost_of: pure fn(Cell) -> Cost?) -> Visit? {
  pose = match move {
    :forward => try @shape.search_step(visit.pose)
    :right => visit.pose.turned_right()
    :left => visit.pose.turned_left()
  }

  cost: Total = if move == :forward { try cost_of(pose.cell) } else { @turn_cost }
  Effort { total, moves } = visit.effort
  if cost > @budget - total { return none }
  more_moves = Size.of(moves + 1) else panic("a route has fewer moves than there are known poses")
  Visit { pose, effort: Effort { total: total + cost, moves: more_moves } }
}

// The pose from which that move leads to this one.
fn Trip.before(self, pose: Pose, move: Move) -> Pose? {
  match move {
    :forward => (try @shape.search_step(pose.turned_around())).turned_around()
    :right => pose.turned_left()
    :left => pose.turned_right()
  }
}

// The least effort for the goal, and for every pose that takes less.
data Survey { efforts: Efforts, best: Effort }

fn Trip.survey(self, cost_of: pure fn(Cell) -> Cost?) -> Survey? {
  var efforts = Efforts(), waiting = Waiting()
  waiting.push(@start(), is_likely_last: true)
  while waiting.pop() is some(visit) {
    decreases (Int.max_value() - efforts.size, waiting.size())

    if @goal.has(visit.pose) { return Survey { efforts, best: visit.effort } }
    if not efforts.add_first(visit) { continue }
    for move in Move.all {
      next = @after(visit, move, cost_of) else continue

      // Every turn adds the same effort, so turns arrive in order.
      if efforts.get(next.pose) is none { waiting.push(next, is_likely_last: move != :forward) }
    }
  }

  none
}

// The visits from which the goal can be reached with just the best effort in all.
fn Trip.best_visits(
  self,
  efforts: Efforts,
  best: Effort,
  cost_of: pure fn(Cell) -> Cost?,
) -> Set<Visit> {
  var visits = Set<Visit>(), done = 0
  for heading in Direction.all {
    for is_mirrored in [false, true] {
      pose = Pose { cell: @goal.on_cell(), heading, is_mirrored }
      if @goal.has(pose) { visits.add(Visit { pose, effort: best }) }
    }
  }

  while done < visits.size {
    decreases Int.max_value() - done

    visit = visits.key_at(done)
    for move in Move.all {
      pose = @before(visit.pose, move) else continue
      effort = efforts.get(pose) else continue
      previous = Visit { pose, effort }
      if @after(previous, move, cost_of) == visit { visits.add(previous) }
    }

    done += 1
  }

  visits
}

fn Trip.follow(self, visits: Set<Visit>, best: Effort, cost_of: pure fn(Cell) -> Cost?) -> Route {
  var moves = List<Move>(), poses = List<Pose>(), visit = @start()
  for _ in 0..best.moves {
    (move, next) =
      @first_move(visit, visits, cost_of) else panic("a best route goes on to the goal")
    moves.push(move)
    poses.push(next.pose)
    visit = next
  }

  Route { moves, poses, total: best.total }
}

// The first move that leads to one of the visits.
fn Trip.first_move(
  self,
  visit: Visit,
  visits: Set<Visit>,
  cost_of: pure fn(Cell) -> Cost?,
) -> (Move, Visit)? {
  for move in Move.all {
    if @after(visit, move, cost_of) is some(next) and visits.has(next) { return (move, next) }
  }

  none
}
