// What a spread means for whole paths. `Shape.spread` claims that its result is the answer to its
// question, which is all that these laws require.

part of proved

// Where a path ends, and what it costs.
spec data PathEnd { cell: Cell, total: Int }

// Takes a step by each heading. Returns none at an open edge or a wall.
spec fn traveled(
  shape: Shape,
  cost_of: fn(Cell) -> Cost?,
  from: Cell,
  headings: [Direction],
) -> PathEnd? {
  heading = headings.last() else return PathEnd { cell: from, total: 0 }
  PathEnd { cell, total } = try traveled(shape, cost_of, from, headings[..headings.size - 1])
  if not shape.has(cell) { return none }
  to = try shape.step(Pose { cell, heading })
  PathEnd { cell: to.cell, total: total + try cost_of(to.cell) }
}

// Every path within the budget ends on a reached cell. It's no cheaper than that cell's total, and
// if it's as cheap, it isn't from an earlier start.
pub proof fn no_path_beats_a_spread(
  question: Spreading,
  cost_of: fn(Cell) -> Cost?,
  spread: Spread,
  start: Size,
  headings: [Direction],
) {
  require question.is_answer(cost_of, spread) and start < question.starts.size

  spec path = traveled(question.shape, cost_of, question.starts[start], headings)
  claim if path is some(end) and end.total <= question.budget {
    spread.get(end.cell) is some(reach) and (reach.total, reach.nearest) <= (end.total, start)
  }

  spec (shape, from) = (question.shape, question.starts[start])
  if headings.last() is some(heading) {
    spec earlier = headings[..headings.size - 1]
    no_path_beats_a_spread(question, cost_of, spread, start, earlier)
    if traveled(shape, cost_of, from, earlier) is some(middle) {
      no_step_beats_a_spread(question, cost_of, spread, middle.cell, heading)
    }
  } else {
    spec free = Reach { total: 0, nearest: start, way_back: none }
    way_is_matched(question, cost_of, spread, from, free)
  }
}

proof fn no_step_beats_a_spread(
  question: Spreading,
  cost_of: fn(Cell) -> Cost?,
  spread: Spread,
  cell: Cell,
  heading: Direction,
) {
  require question.is_answer(cost_of, spread)

  claim if spread.get(cell) is some(previous)
      and question.shape.step(Pose { cell, heading }) is some(to)
      and cost_of(to.cell) is some(cost)
      and previous.total + cost <= question.budget {
    spread.get(to.cell) is some(reach)
      and (reach.total, reach.nearest) <= (previous.total + cost, previous.nearest)
  }

  if spread.get(cell) is some(previous)
      and question.shape.step(Pose { cell, heading }) is some(to)
      and cost_of(to.cell) is some(cost)
      and previous.total + cost <= question.budget {
    spec way = Reach { ..previous, total: previous.total + cost, way_back: to.heading.opposite }
    prove question.shape.step(Pose { cell: to.cell, heading: to.heading.opposite })?.cell == cell
    way_is_matched(question, cost_of, spread, to.cell, way)
  }
}

// Follows the way back until there's none, adding up the cells that it leaves. Returns none if one
// of those is a wall, or if it takes more than that many steps.
spec fn followed_back(
  shape: Shape,
  cost_of: fn(Cell) -> Cost?,
  spread: Spread,
  from: Cell,
  steps: Int,
) -> PathEnd? {
  heading = (try spread.get(from)).way_back else return PathEnd { cell: from, total: 0 }
  if steps <= 0 or not shape.has(from) { return none }
  back = try shape.step(Pose { cell: from, heading })
  PathEnd { cell, total } = try followed_back(shape, cost_of, spread, back.cell, steps - 1)
  PathEnd { cell, total: total + try cost_of(from) }
}

pub proof fn the_way_back_ends_at_the_nearest_start(
  question: Spreading,
  cost_of: fn(Cell) -> Cost?,
  spread: Spread,
  cell: Cell,
  steps: Int,
) {
  require question.is_answer(cost_of, spread)

  claim if spread.get(cell) is some(reach) and steps >= reach.total {
    followed_back(question.shape, cost_of, spread, cell, steps) is some(end)
      and question.starts.get(reach.nearest) == end.cell
      and end.total == reach.total
      and end.total <= question.budget
  }

  if steps > 0
      and spread.get(cell)?.way_back is some(heading)
      and question.shape.step(Pose { cell, heading }) is some(back) {
    the_way_back_ends_at_the_nearest_start(question, cost_of, spread, back.cell, steps - 1)
  }
}

// If a heading leads to the previous cell of a cheapest way, it's the way back or comes after it.
pub proof fn ties_go_clockwise_from_north(
  question: Spreading,
  cost_of: fn(Cell) -> Cost?,
  spread: Spread,
  cell: Cell,
  heading: Direction,
) {
  require question.is_answer(cost_of, spread) and question.shape.has(cell)

  claim if spread.get(cell) is some(reach)
      and cost_of(cell) is some(cost)
      and question.shape.step(Pose { cell, heading }) is some(back)
      and spread.get(back.cell) is some(previous)
      and previous.nearest == reach.nearest
      and previous.total + cost == reach.total {
    match heading {
      :north => reach.way_back is some(:north)
      :east => reach.way_back is some(:north | :east)
      :south => reach.way_back is some(:north | :east | :south)
      :west => reach.way_back is not none
    }
  }

  if spread.get(cell) is some(reach) {
    way_is_matched(question, cost_of, spread, cell, Reach { ..reach, way_back: heading })
  }
}

// A function that takes a closure is only proved if something calls it. These costs may be any.
pub fn spread_by_values(costs: Surface<Cost?>, starts: [Cell], budget: Total) -> Spread {
  costs.spread(starts, cost => cost, budget)
}
