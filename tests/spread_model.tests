// Compares spreads with a slow model, which is written from the rules alone.

import gluedgrids { Cell, Direction, Pose, Reach, Surface }
import ./helpers { Plan, all_cells, pose_on }
import ./search_helpers { SmallBudget, Terrain }

// The least total from one start to each cell, found by trying every step until none helps.
fn totals_from(costs: Surface<Int?>, start: Cell) -> Map<Cell, i128> {
  var totals = Map<Cell, i128>(), has_changed = true
  totals[start] = 0
  while has_changed {
    has_changed = false
    for cell in totals.keys() {
      for heading in Direction.all {
        to = costs.shape.step(Pose { cell, heading }) else continue
        cost = costs.at(to.cell) else continue
        total = totals[cell] + cost
        if totals.get(to.cell) is some(known) and known <= total { continue }
        totals[to.cell] = total
        has_changed = true
      }
    }
  }

  totals
}

// `tables` has the totals from each start.
fn model_reach(costs: Surface<Int?>, tables: [Map<Cell, i128>], cell: Cell, budget: Int) -> Reach? {
  total = try tables.filter_map(totals => totals.get(cell)).min()
  if total > budget { return none }

  nearest = try tables.find_where(totals => totals.get(cell) == total)
  way_back = [Direction.north, :east, :south, :west].first_where(heading => {
    previous = costs.shape.step(Pose { cell, heading }) else return false
    cost = costs.at(cell) else return false
    tables[nearest].get(previous.cell) == total - cost
  })

  Reach { total: Int(total), nearest, way_back }
}

type FewPoses = List<Pose> where it.size <= 5

test "a spread agrees with the model" (plan: Plan, seed: u32, picks: FewPoses, small: SmallBudget) {
  shape = plan.shape(scale: each(1, 2))
  costs = each(Terrain.all).costs(shape, seed)
  budget = each(small, Int.max_value())
  cells = all_cells(shape)
  starts = picks.map(pick => pose_on(shape, pick).cell)

  spread = shape.spread(starts, cell => costs.at(cell), budget)

  tables = starts.map(start => totals_from(costs, start))
  for cell in cells {
    expect spread.get(cell) == model_reach(costs, tables, cell, budget)
  }

  reached = cells.filter(cell => spread.get(cell) is not none)
  expect spread.cells()
    == reached.sorted_by(cell => (spread.get(cell)?.total else 0, cell.face, cell.y, cell.x))
}
