// Why the search in routes.stet keeps the rules in route_rules.stet. None of this runs.

part of shape

spec fn Trip.onward(self, cost_of: fn(Cell) -> Cost?, visit: Visit, move: Move) -> Visit? {
  Played { pose, cost } = try @played(cost_of, visit.pose, move)
  Effort { total, moves } = visit.effort
  if total + cost > @budget or moves == Size.largest() { return none }
  Visit { pose, effort: Effort { total: total + cost, moves: moves + 1 } }
}

spec fn is_known(efforts: Efforts, visit: Visit) -> Bool { efforts.get(visit.pose) == visit.effort }

spec fn is_at_most(a: Effort, b: Effort) -> Bool { (a.total, a.moves) <= (b.total, b.moves) }

// The visit's pose is known, with that effort or a smaller one.
spec fn is_covered(efforts: Efforts, visit: Visit) -> Bool {
  efforts.get(visit.pose) is some(effort) and is_at_most(effort, visit.effort)
}

// The visit is the start, or else is one move on from a known visit.
spec fn Trip.is_found(self, cost_of: fn(Cell) -> Cost?, efforts: Efforts, visit: Visit) -> Bool {
  visit == @start() or any previous: Visit, move: Move {
    is_known(efforts, previous) and @onward(cost_of, previous, move) == visit
  }
}

spec fn Trip.are_sound(self, cost_of: fn(Cell) -> Cost?, efforts: Efforts) -> Bool {
  every visit: Visit {
    if is_known(efforts, visit) {
      @shape.has(visit.pose.cell)
        and not @is_done(visit.pose)
        and visit.effort.moves < efforts.size
        and @is_found(cost_of, efforts, visit)
    }
  }
}

// This holds each time that the first pass is about to take a visit.
spec fn Trip.is_surveying(
  self,
  cost_of: fn(Cell) -> Cost?,
  efforts: Efforts,
  waiting: Waiting,
) -> Bool {
  are_found = every visit: Visit {
    if waiting.has(visit) { @is_found(cost_of, efforts, visit) }
  }

  is_none_lost = every visit: Visit {
    if @is_found(cost_of, efforts, visit) { waiting.has(visit) or is_covered(efforts, visit) }
  }

  are_harder = every visit: Visit, pose: Pose {
    if waiting.has(visit) and efforts.get(pose) is some(effort) { is_at_most(effort, visit.effort) }
  }

  @are_sound(cost_of, efforts) and are_found and is_none_lost and are_harder
}

// The first pass has only passed over visits that take as much effort as its arrival, or more. If
// it hasn't arrived, it has passed over none.
spec fn Trip.is_complete(
  self,
  cost_of: fn(Cell) -> Cost?,
  efforts: Efforts,
  arrival: Visit?,
) -> Bool {
  @are_sound(cost_of, efforts) and every visit: Visit {
    if @is_found(cost_of, efforts, visit) {
      is_covered(efforts, visit) or (arrival is some(end) and is_at_most(end.effort, visit.effort))
    }
  }
}

// What the first pass leaves.
spec fn Trip.is_surveyed(self, cost_of: fn(Cell) -> Cost?, survey: Survey) -> Bool {
  Survey { efforts, arrival } = survey
  @is_complete(cost_of, efforts, arrival)
    and @is_done(arrival.pose)
    and @is_found(cost_of, efforts, arrival)
}

// A visit is marked if it's at the goal with the best effort, or leads to one that's marked.
spec fn Trip.is_on_best(
  self,
  cost_of: fn(Cell) -> Cost?,
  efforts: Efforts,
  best: Effort,
  visits: Set<Visit>,
  visit: Visit,
) -> Bool {
  (@is_done(visit.pose) and visit.effort == best)
    or (is_known(efforts, visit)
      and any move: Move { @is_marked_move(cost_of, visits, visit, move) })
}

spec fn Trip.is_marked_move(
  self,
  cost_of: fn(Cell) -> Cost?,
  visits: Set<Visit>,
  visit: Visit,
  move: Move,
) -> Bool {
  @onward(cost_of, visit, move) is some(next) and visits.has(next)
}

spec fn Trip.are_on_best(
  self,
  cost_of: fn(Cell) -> Cost?,
  efforts: Efforts,
  best: Effort,
  visits: Set<Visit>,
) -> Bool {
  every visit: Visit {
    if visits.has(visit) {
      @shape.has(visit.pose.cell)
        and visit.effort.moves <= best.moves
        and @is_on_best(cost_of, efforts, best, visits, visit)
    }
  }
}

// What the second pass leaves.
spec fn Trip.is_marked(
  self,
  cost_of: fn(Cell) -> Cost?,
  efforts: Efforts,
  best: Effort,
  visits: Set<Visit>,
) -> Bool {
  @are_on_best(cost_of, efforts, best, visits) and every visit: Visit {
    if @is_on_best(cost_of, efforts, best, visits, visit) { visits.has(visit) }
  }
}

// The moves that the third pass makes from a visit.
spec fn Trip.followed(
  self,
  cost_of: fn(Cell) -> Cost?,
  visits: Set<Visit>,
  visit: Visit,
  count: Int,
) -> [Move] {
  if count <= 0 { return [] }
  move = @chosen(cost_of, visits, visit)
  next = @onward(cost_of, visit, move) else return []
  [move] + @followed(cost_of, visits, next, count - 1)
}

spec fn Trip.chosen(self, cost_of: fn(Cell) -> Cost?, visits: Set<Visit>, visit: Visit) -> Move {
  if @is_marked_move(cost_of, visits, visit, :forward) { return :forward }
  if @is_marked_move(cost_of, visits, visit, :right) { :right } else { :left }
}

proof fn walls_leave_no_route(trip: Trip, cost_of: fn(Cell) -> Cost?) {
  require trip.must_enter_wall(cost_of)

  claim trip.is_answer(cost_of, none)

  prove every moves: [Move] { trip.price(cost_of, trip.from, moves) is none } by {
    walls_are_out_of_reach(trip, cost_of, trip.from, moves)
  }
}

proof fn walls_are_out_of_reach(trip: Trip, cost_of: fn(Cell) -> Cost?, pose: Pose, moves: [Move]) {
  require not trip.goal.needs_no_step(pose) and cost_of(trip.goal.on_cell()) is none

  claim trip.price(cost_of, pose, moves) is none

  if moves.size > 0 and trip.played(cost_of, pose, moves[0]) is some(first) {
    walls_are_out_of_reach(trip, cost_of, first.pose, moves[1..])
  }
}

// The flood has the goal, and each cell from which a walker can step into one that's done.
spec fn Trip.is_flooding(self, cost_of: fn(Cell) -> Cost?, flood: Flood) -> Bool {
  Flood { cells, done } = flood
  are_on_shape = every cell: Cell {
    if cells.has(cell) { @shape.has(cell) }
  }

  has_ways_in = every pose: Pose {
    if @played(cost_of, pose, :forward) is some(to)
        and cells.position(to.pose.cell) is some(at)
        and at < done {
      cells.has(pose.cell)
    }
  }

  cells.has(@goal.on_cell()) and are_on_shape and has_ways_in
}

proof fn steps_come_from_neighbors(trip: Trip, cost_of: fn(Cell) -> Cost?, cell: Cell) {
  require trip.shape.has(cell)

  claim every pose: Pose {
    if trip.played(cost_of, pose, :forward) is some(to) and to.pose.cell == cell {
      cost_of(cell) is not none
        and trip.shape.step(Pose { cell, heading: to.pose.heading.opposite })?.cell == pose.cell
    }
  }
}

proof fn full_floods_have_no_way_in(
  trip: Trip,
  cost_of: fn(Cell) -> Cost?,
  flood: Flood,
  pose: Pose,
  moves: [Move],
) {
  require trip.is_flooding(cost_of, flood) and flood.done == flood.cells.size
  require not flood.cells.has(pose.cell)

  claim trip.price(cost_of, pose, moves) is none

  if moves.size > 0 and trip.played(cost_of, pose, moves[0]) is some(first) {
    full_floods_have_no_way_in(trip, cost_of, flood, first.pose, moves[1..])
  }
}

// No way on from a visit that was found takes less effort than the arrival did.
proof fn arrival_is_easiest(
  trip: Trip,
  cost_of: fn(Cell) -> Cost?,
  efforts: Efforts,
  arrival: Visit?,
  visit: Visit,
  moves: [Move],
) {
  require trip.is_complete(cost_of, efforts, arrival) and trip.is_found(cost_of, efforts, visit)

  claim if trip.price(cost_of, visit.pose, moves) is some(price)
      and visit.effort.total + price <= trip.budget {
    arrival is some(end)
      and (end.effort.total, end.effort.moves)
        <= (visit.effort.total + price, visit.effort.moves + moves.size)
  }

  if efforts.get(visit.pose) is some(effort) {
    spec known = Visit { ..visit, effort }
    if moves.size > 0 and trip.onward(cost_of, known, moves[0]) is some(next) {
      arrival_is_easiest(trip, cost_of, efforts, arrival, next, moves[1..])
    }
  }
}

// There's no route once either side has nowhere left to go: the flood, or the walker.
proof fn dead_ends_leave_no_route(
  trip: Trip,
  cost_of: fn(Cell) -> Cost?,
  efforts: Efforts,
  flood: Flood,
) {
  require trip.is_flooding(cost_of, flood)
  require trip.is_shut_off(flood) or trip.is_complete(cost_of, efforts, none)

  claim trip.is_answer(cost_of, none)

  prove every moves: [Move] { not trip.is_beaten_by(cost_of, none, moves) } by {
    if trip.is_shut_off(flood) {
      full_floods_have_no_way_in(trip, cost_of, flood, trip.from, moves)
    } else {
      arrival_is_easiest(trip, cost_of, efforts, none, trip.start(), moves)
    }
  }
}

// The moves lead from the visit to the goal, with just the best effort in all.
spec fn Trip.is_best_from(
  self,
  cost_of: fn(Cell) -> Cost?,
  best: Effort,
  visit: Visit,
  moves: [Move],
) -> Bool {
  @price(cost_of, visit.pose, moves) == best.total - visit.effort.total
    and moves.size == best.moves - visit.effort.moves
}

// Both passes are done, and the goal was reached with that effort.
spec fn Trip.is_ready(
  self,
  cost_of: fn(Cell) -> Cost?,
  survey: Survey,
  best: Effort,
  visits: Set<Visit>,
) -> Bool {
  @is_surveyed(cost_of, survey)
    and survey.arrival.effort == best
    and best.total <= @budget
    and @is_marked(cost_of, survey.efforts, best, visits)
}

proof fn best_routes_are_marked(
  trip: Trip,
  cost_of: fn(Cell) -> Cost?,
  survey: Survey,
  best: Effort,
  visits: Set<Visit>,
  visit: Visit,
  moves: [Move],
) {
  require trip.is_ready(cost_of, survey, best, visits)
  require trip.is_found(cost_of, survey.efforts, visit)
    and trip.is_best_from(cost_of, best, visit, moves)

  claim visits.has(visit)

  if moves.size > 0 {
    if survey.efforts.get(visit.pose) is some(effort) {
      spec known = Visit { ..visit, effort }
      if trip.onward(cost_of, known, moves[0]) is some(next) {
        arrival_is_easiest(trip, cost_of, survey.efforts, survey.arrival, next, moves[1..])
        best_routes_are_marked(trip, cost_of, survey, best, visits, next, moves[1..])
      }
    }
  }
}

proof fn start_is_marked(
  trip: Trip,
  cost_of: fn(Cell) -> Cost?,
  efforts: Efforts,
  best: Effort,
  visits: Set<Visit>,
  visit: Visit,
) {
  require trip.are_sound(cost_of, efforts) and trip.is_marked(cost_of, efforts, best, visits)
  require trip.is_found(cost_of, efforts, visit) and visits.has(visit)
  decreases visit.effort.moves

  claim visits.has(trip.start())

  prove every previous: Visit, move: Move {
    if is_known(efforts, previous) and trip.onward(cost_of, previous, move) == visit {
      visits.has(trip.start())
    }
  } by {
    start_is_marked(trip, cost_of, efforts, best, visits, previous)
  }
}

proof fn following_is_best(
  trip: Trip,
  cost_of: fn(Cell) -> Cost?,
  efforts: Efforts,
  best: Effort,
  visits: Set<Visit>,
  visit: Visit,
  count: Int,
) {
  require trip.are_on_best(cost_of, efforts, best, visits) and visits.has(visit)
  require count == best.moves - visit.effort.moves

  claim trip.is_best_from(cost_of, best, visit, trip.followed(cost_of, visits, visit, count))

  if count > 0 {
    spec move = trip.chosen(cost_of, visits, visit)
    if trip.onward(cost_of, visit, move) is some(next) {
      following_is_best(trip, cost_of, efforts, best, visits, next, count - 1)
    }
  }
}

proof fn following_wins_ties(
  trip: Trip,
  cost_of: fn(Cell) -> Cost?,
  survey: Survey,
  best: Effort,
  visits: Set<Visit>,
  visit: Visit,
  moves: [Move],
) {
  require trip.is_ready(cost_of, survey, best, visits)
  require visits.has(visit) and trip.is_best_from(cost_of, best, visit, moves)

  claim not is_preferred(moves, trip.followed(cost_of, visits, visit, moves.size))

  if moves.size > 0 {
    if trip.onward(cost_of, visit, moves[0]) is some(next) {
      best_routes_are_marked(trip, cost_of, survey, best, visits, next, moves[1..])
      following_wins_ties(trip, cost_of, survey, best, visits, next, moves[1..])
    }
  }
}

// After the first two passes, the third can begin, and the route that it makes is the right one.
proof fn following_gives_the_answer(
  trip: Trip,
  cost_of: fn(Cell) -> Cost?,
  survey: Survey,
  best: Effort,
  visits: Set<Visit>,
) {
  require trip.is_ready(cost_of, survey, best, visits)

  spec start = trip.start()
  spec followed = trip.followed(cost_of, visits, start, best.moves)
  claim visits.has(start)
  claim trip.price(cost_of, trip.from, followed) == best.total
  claim every route: Route, moves: [Move] {
    if route.moves == followed and route.total == best.total {
      not trip.is_beaten_by(cost_of, route, moves)
    }
  } by {
    arrival_is_easiest(trip, cost_of, survey.efforts, survey.arrival, start, moves)
    if trip.is_best_from(cost_of, best, start, moves) {
      following_wins_ties(trip, cost_of, survey, best, visits, start, moves)
    }
  }

  start_is_marked(trip, cost_of, survey.efforts, best, visits, survey.arrival)
  following_is_best(trip, cost_of, survey.efforts, best, visits, start, best.moves)
}

proof fn moves_can_be_undone(trip: Trip, cost_of: fn(Cell) -> Cost?, pose: Pose, move: Move) {
  require trip.shape.has(pose.cell)

  claim every previous: Pose {
    if trip.played(cost_of, previous, move)?.pose == pose { trip.before(pose, move) == previous }
  }
}
