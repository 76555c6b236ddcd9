// What the two searches share. They're in spreads.stet and routes.stet, and a surface's forms of
// them are in surface_searches.stet.

part of shape

// What it costs to step into a cell. Where a search asks for one, none is a wall.
pub type Cost = Int where it >= 1

// A sum of costs, or a limit on one.
pub type Total = Int where it >= 0

// A start isn't paid for, but asking for its cost makes one that's below 1 panic in every search.
fn check_cost(start: Cell, cost_of: pure fn(Cell) -> Cost?) { _ = cost_of(start) }

// Release trick: this is just `step`, but it keeps that one's `require` out of the functions that
// take a closure. See RELEASE_TRICKS.md.
fn Shape.search_step(self, from: Pose) -> Pose? {
  proved require @has(from.cell)

  @step(from)
}
