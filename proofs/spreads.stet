// Laws about whole ways across a spread.

part of proved

pub fn spread_over(shape: Shape, starts: [Cell], costs: Map<Cell, Cost>, budget: Total) -> Spread {
  shape.spread(starts, cell => try costs.get(cell), budget)
}
