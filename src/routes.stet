// Cheapest routes for a walker that has to turn. A goal on a wall is refused at once. Otherwise the
// search has three passes:
// 1. `survey` goes outward from the start, cheapest first, to learn the least effort for each pose.
// 2. `best_visits` goes back from the goal, to mark the poses that are on some best route.
// 3. `follow` goes forward through those, taking the first move that stays on one.
// The last two settle ties, which the first could only do by comparing whole routes. The first
// gives up early if a flood from the goal shows that it's shut off.

part of shape

// The turns go by the walker's own hands. In a tie between routes, the earlier case wins.
pub type Move = forward | right | left

// A cell is reached with any heading and handedness, and a pose only exactly.
pub type Goal = cell(Cell) | pose(Pose)

// `poses` has the pose after each move, so it doesn't begin with the start.
pub data Route { moves: List<Move>, poses: List<Pose>, total: Total }

// Returns the route with the least total, and of those the one with the fewest moves. Of those, at
// the first move that differs, forward beats right and right beats left. Returns none if there's no
// route within the budget.
pub fn Shape.route(
  self,
  from: Pose,
  goal: Goal,
  cost_of: pure fn(Cell) -> Cost?,
  turn_cost: Total = 0,
  budget: Total = Int.max_value(),
) -> Route? {
  require @has(from.cell) and @has(goal.on_cell())

  claim is_right_route(self, from, goal, cost_of, turn_cost, budget, result)

  check_cost(from.cell, cost_of)
  trip = Trip { shape: self, from, goal, turn_cost, budget }
  if trip.must_enter_wall(cost_of) {
    proof walls_leave_no_route(trip, cost_of)
    return none
  }

  survey = try trip.survey(cost_of)
  best = survey.arrival.effort
  visits = trip.best_visits(survey.efforts, best, cost_of)
  proof following_gives_the_answer(trip, cost_of, survey, best, visits)
  trip.follow(visits, best, cost_of)
}

// The cell where a route to this goal ends.
pub fn Goal.on_cell(self) -> Cell {
  match self {
    :cell(cell) => cell
    :pose(pose) => pose.cell
  }
}

fn Goal.has(self, pose: Pose) -> Bool {
  match self {
    :cell(cell) => pose.cell == cell
    :pose(exact) => pose == exact
  }
}

// Whether a walker can get to this goal just by turning, which never mirrors it.
fn Goal.needs_no_step(self, from: Pose) -> Bool {
  match self {
    :cell(cell) => from.cell == cell
    :pose(exact) => from.cell == exact.cell and from.is_mirrored == exact.is_mirrored
  }
}

// All of a route's question but the costs, since a closure can't be stored.
data Trip { shape: read Shape, from: Pose, goal: Goal, turn_cost: Total, budget: Total }

fn Trip.start(self) -> Visit { Visit { pose: @from, effort: Effort { total: 0, moves: 0 } } }

// Whether the goal is on a wall that the walker would have to step into. A search would have to try
// every cell in reach to find this out.
// Release trick: this has no claim, so its caller uses a lemma. See RELEASE_TRICKS.md.
fn Trip.must_enter_wall(self, cost_of: pure fn(Cell) -> Cost?) -> Bool {
  not @goal.needs_no_step(@from) and cost_of(@goal.on_cell()) is none
}

// Returns none if an open edge, a wall or the budget rules the move out.
fn Trip.after(self, visit: Visit, move: Move, cost_of: pure fn(Cell) -> Cost?) -> Visit? {
  proved require @shape.has(visit.pose.cell) and visit.effort.moves < Size.largest()

  claim result == @onward(cost_of, visit, move)

  pose = match move {
    :forward => try @shape.search_step(visit.pose)
    :right => visit.pose.turned_right()
    :left => visit.pose.turned_left()
  }

  cost: Total = if move == :forward { try cost_of(pose.cell) } else { @turn_cost }
  Effort { total, moves } = visit.effort
  if cost > @budget - total { return none }

  // Release trick: a plain sum would have a guard. See RELEASE_TRICKS.md.
  more_moves = Size.of(moves + 1) else panic("a route has fewer moves than there are known poses")
  Visit { pose, effort: Effort { total: total + cost, moves: more_moves } }
}

// The pose from which that move leads to this one.
fn Trip.before(self, pose: Pose, move: Move) -> Pose? {
  proved require @shape.has(pose.cell)

  match move {
    :forward => @shape.step_back(pose)
    :right => pose.turned_left()
    :left => pose.turned_right()
  }
}

// An easiest visit to the goal, and the least effort for each pose that takes less.
data Survey { efforts: Efforts, arrival: Visit }

// Returns none if there's no route within the budget.
fn Trip.survey(self, cost_of: pure fn(Cell) -> Cost?) -> Survey? {
  proved require @shape.has(@from.cell) and @shape.has(@goal.on_cell())

  claim if result is some(survey) {
    @is_surveyed(cost_of, survey)
  } else {
    @is_answer(cost_of, none)
  }

  var efforts = Efforts(), waiting = Waiting(), flood = @new_flood()
  waiting.push(@start(), is_likely_last: true)
  while waiting.pop() is some(visit) {
    invariant @is_surveying(cost_of, efforts, waiting) and @is_flooding(cost_of, flood)
    decreases (Int.max_value() - efforts.size, waiting.size())

    if @goal.has(visit.pose) { return Survey { efforts, arrival: visit } }
    if not efforts.add_first(visit) { continue }
    @queue_moves(visit, efforts, cost_of, edit waiting)

    // The two sides take turns, so the smaller one sets the time.
    if efforts.size % poses_per_flooded_cell == 0 {
      @widen(edit flood, cost_of)
      if @is_shut_off(flood) { break }
    }
  }

  proof dead_ends_leave_no_route(self, cost_of, efforts, flood)
  none
}

fn Trip.queue_moves(
  self,
  visit: Visit,
  efforts: Efforts,
  cost_of: pure fn(Cell) -> Cost?,
  edit waiting: Waiting,
) {
  proved require @shape.has(visit.pose.cell) and visit.effort.moves < Size.largest()

  claim every next: Visit {
    is_next = any move: Move { @onward(cost_of, visit, move) == next }
    waiting.has(next) == ((is_next and efforts.get(next.pose) is none) or (old waiting).has(next))
  }

  for done, move in Move.all {
    invariant every next: Visit {
      is_next = any tried: Move { Int(tried) < done and @onward(cost_of, visit, tried) == next }
      waiting.has(next) == ((is_next and efforts.get(next.pose) is none) or (old waiting).has(next))
    }

    next = @after(visit, move, cost_of) else continue

    // Every turn adds the same effort, so turns arrive in order.
    if efforts.get(next.pose) is none { waiting.push(next, is_likely_last: move != :forward) }
  }
}

// The visits from which the goal can be reached with just the best effort in all.
fn Trip.best_visits(
  self,
  efforts: Efforts,
  best: Effort,
  cost_of: pure fn(Cell) -> Cost?,
) -> Set<Visit> {
  proved require @shape.has(@goal.on_cell()) and @are_sound(cost_of, efforts)

  claim @is_marked(cost_of, efforts, best, result)

  var visits = @arrivals(best), done = 0
  while done < visits.size {
    invariant 0 <= done <= visits.size and @are_on_best(cost_of, efforts, best, visits)
    invariant every pose: Pose {
      if @is_done(pose) { visits.has(Visit { pose, effort: best }) }
    }

    invariant every at in 0..done {
      every previous: Visit, move: Move {
        if is_known(efforts, previous) and @onward(cost_of, previous, move) == visits.key_at(at) {
          visits.has(previous)
        }
      }
    }

    decreases Int.max_value() - done

    @mark_previous(visits.key_at(done), efforts, cost_of, edit visits)
    done += 1
  }

  visits
}

// Each pose that's at the goal, with that effort.
fn Trip.arrivals(self, effort: Effort) -> Set<Visit> {
  claim every visit: Visit {
    result.has(visit) == (@is_done(visit.pose) and visit.effort == effort)
  }

  var visits = Set<Visit>()
  for heading in Direction.all {
    for is_mirrored in [false, true] {
      pose = Pose { cell: @goal.on_cell(), heading, is_mirrored }
      if @goal.has(pose) { visits.add(Visit { pose, effort }) }
    }
  }

  visits
}

// Adds the known visits from which one move leads to this one.
fn Trip.mark_previous(
  self,
  visit: Visit,
  efforts: Efforts,
  cost_of: pure fn(Cell) -> Cost?,
  edit visits: Set<Visit>,
) {
  proved require @shape.has(visit.pose.cell) and @are_sound(cost_of, efforts)

  claim (old visits).keys().is_prefix_of(visits.keys())
  claim every previous: Visit {
    leads_here = any move: Move { @onward(cost_of, previous, move) == visit }
    visits.has(previous)
      == ((leads_here and is_known(efforts, previous)) or (old visits).has(previous))
  }

  for done, move in Move.all {
    invariant every previous: Visit {
      leads_here = any tried: Move {
        Int(tried) < done and @onward(cost_of, previous, tried) == visit
      }

      visits.has(previous)
        == ((leads_here and is_known(efforts, previous)) or (old visits).has(previous))
    }

    proof moves_can_be_undone(self, cost_of, visit.pose, move)
    pose = @before(visit.pose, move) else continue
    effort = efforts.get(pose) else continue
    previous = Visit { pose, effort }
    prove is_known(efforts, previous)
    if @after(previous, move, cost_of) == visit { visits.add(previous) }
  }
}

fn Trip.follow(self, visits: Set<Visit>, best: Effort, cost_of: pure fn(Cell) -> Cost?) -> Route {
  proved require visits.has(@start())
  proved require every visit: Visit {
    if visits.has(visit) and visit.effort.moves < best.moves {
      @shape.has(visit.pose.cell)
        and any move: Move { @is_marked_move(cost_of, visits, visit, move) }
    }
  }

  spec all = @followed(cost_of, visits, @start(), best.moves)
  claim result.moves == all and result.total == best.total
  claim @are_poses_after(cost_of, result.moves, result.poses)

  var moves = List<Move>(), poses = List<Pose>(), visit = @start()
  for done in 0..best.moves {
    invariant moves + @followed(cost_of, visits, visit, best.moves - done) == all
    invariant visits.has(visit) and visit.effort.moves == done
    invariant @are_poses_after(cost_of, moves, poses) and visit.pose == (poses.last() else @from)

    (move, next) =
      @first_move(visit, visits, cost_of) else panic("a best route goes on to the goal")
    moves.push(move)
    poses.push(next.pose)
    visit = next
  }

  Route { moves, poses, total: best.total }
}

// The first move that leads to one of the visits.
fn Trip.first_move(
  self,
  visit: Visit,
  visits: Set<Visit>,
  cost_of: pure fn(Cell) -> Cost?,
) -> (Move, Visit)? {
  proved require @shape.has(visit.pose.cell) and visit.effort.moves < Size.largest()

  spec chosen = @chosen(cost_of, visits, visit)
  claim (result is not none) == @is_marked_move(cost_of, visits, visit, chosen)
  claim if result is some((move, next)) { move == chosen and @onward(cost_of, visit, move) == next }

  for move in Move.all {
    if @after(visit, move, cost_of) is some(next) and visits.has(next) { return (move, next) }
  }

  none
}
