import gluedgrids { Cell, Cost, Direction, Reach, Shape, Spread }
import ./helpers { at, on_box }

// Each reached cell in order, with its total and its way back.
fn listing(spread: Spread) -> List<(Cell, Int, Direction?)> {
  spread.cells().map(cell => {
    reach = spread.get(cell) else panic("a listed cell was reached")
    (cell, Int(reach.total), reach.way_back)
  })
}

test "a spread goes around a cube's corner" {
  spread = Shape.cube(3).spread([on_box(:front, 2, 0)], _ => 1, budget: 2)
  expect listing(spread) == [
    (on_box(:front, 2, 0), 0, none),
    (on_box(:front, 1, 0), 1, :east),
    (on_box(:front, 2, 1), 1, :north),
    (on_box(:right, 0, 0), 1, :west),
    (on_box(:top, 2, 2), 1, :south),
    (on_box(:front, 0, 0), 2, :east),
    (on_box(:front, 1, 1), 2, :north),
    (on_box(:front, 2, 2), 2, :north),
    (on_box(:right, 1, 0), 2, :west),
    (on_box(:right, 0, 1), 2, :north),
    (on_box(:top, 2, 1), 2, :south),
    (on_box(:top, 1, 2), 2, :east),
  ]

  expect spread.get(on_box(:front, 0, 1)) is none
  expect spread.get(on_box(:front, 3, 0)) is none
}

test "with no budget, a spread covers a cube" {
  spread = Shape.cube(3).spread([on_box(:front, 2, 0)], _ => 1)
  expect spread.cells().size == 54
  expect spread.cells().last() == on_box(:back, 2, 2)
  expect spread.get(on_box(:back, 2, 2))?.total == 8
}

test "a small spread on a huge cube answers at once" {
  cube = Shape.cube(1_000_000_000)
  expect cube.spread([on_box(:front, 999_999_999, 0)], _ => 1, budget: 2).cells().size == 12
  expect cube.spread([on_box(:front, 5, 5)], _ => 1, budget: 2).cells().size == 13
}

test "two starts share a tube, though one is on a wall" {
  costs: List<Cost?> = [1, 2, 5, 2, none, 2, 1, 1]
  spread = Shape.tube(8, 1).spread([at(4, 0), at(0, 0)], cell => costs[cell.x])
  expect listing(spread) == [
    (at(0, 0), 0, none),
    (at(4, 0), 0, none),
    (at(7, 0), 1, :east),
    (at(1, 0), 2, :west),
    (at(3, 0), 2, :east),
    (at(5, 0), 2, :west),
    (at(6, 0), 2, :east),
    (at(2, 0), 7, :east),
  ]

  expect spread.get(at(each(2, 3, 4, 5), 0))?.nearest == 0
  expect spread.get(at(each(0, 1, 6, 7), 0))?.nearest == 1
}

test "huge costs don't overflow a spread" {
  spread = Shape.sheet(3, 1).spread([at(0, 0)], _ => Int.max_value())
  expect listing(spread) == [(at(0, 0), 0, none), (at(1, 0), Int.max_value(), :west)]
}

test "a start that's listed twice goes by its first position" {
  spread = Shape.sheet(4, 1).spread([at(3, 0), at(0, 0), at(0, 0), at(3, 0)], _ => 1)
  expect spread.cells() == [at(0, 0), at(3, 0), at(1, 0), at(2, 0)]
  expect spread.get(at(0, 0)) == Reach { total: 0, nearest: 1, way_back: none }
  expect spread.get(at(1, 0)) == Reach { total: 1, nearest: 1, way_back: :west }
}

test "no starts reach nothing, and a budget of 0 reaches just the starts" {
  expect Shape.cube(2).spread([], _ => 1).cells().is_empty()
  expect Shape.cube(2).spread([at(1, 1)], _ => 1, budget: 0).cells() == [at(1, 1)]
}
