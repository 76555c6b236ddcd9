// A shape's searches, with each cell's cost taken from its value.

part of surface

// See `Shape.spread`.
pub fn Surface.spread(
  self,
  starts: [Cell],
  cost_of: pure fn(T) -> Cost?,
  budget: Total = Int.max_value(),
) -> Spread {
  spec question = Spreading { shape: @shape, starts, budget }
  claim question.is_answer(cell => cost_of(try @get(cell)), result)

  @shape.spread(starts, cell => cost_of(try @get(cell)), budget)
}

// See `Shape.route`.
pub fn Surface.route(
  self,
  from: Pose,
  goal: Goal,
  cost_of: pure fn(T) -> Cost?,
  turn_cost: Total = 0,
  budget: Total = Int.max_value(),
) -> Route? {
  require @shape.has(from.cell) and @shape.has(goal.on_cell())

  @shape.route(from, goal, cell => cost_of(try @get(cell)), turn_cost, budget)
}
