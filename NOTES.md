# Notes

## Open questions about the spec
None.

## Rules that must always hold
1. If I step across a seam and back, I'm where I was, and facing the way I was.
2. Edges of different lengths are never glued, and no edge is glued twice.
3. A seam doesn't tear the grid: what was on my right before it is on my right after it.
4. A long walk ends where that many single steps would.
5. A neighborhood marks a place as ambiguous exactly when across-then-down disagrees with
   down-then-across.
6. Every cell has a value of its own, and writing one changes no other.
7. A glue, a resize or a stamp that's refused changes nothing. A refused resize's reason is true.
8. A face has just the size that I asked for, when I added it or last resized it. Nothing but a
   resize of that face changes its size. A box has no open edge.
9. A line has each single step once, and ends only where it falls off or closes.
10. Each item of a stamp is painted or reported, and no other cell changes.
11. I can release a program that calls any of the package's functions. If my function checks its
    cells and gives valid costs, it can state that its spread or route never panics.
12. If I replay a route with ordinary steps and turns, I enter no wall, end at the goal, and pay
    just its total. If I follow a spread's way back, I end at the start that it named.
13. Nothing is cheaper than a reported total, and nothing within the budget is reported as out of
    reach.
14. Seams make no difference: cutting a face in two and gluing it back changes no total, no nearest
    start and no route's moves.
15. A search's time and memory go by the cells within the budget, and a route's by those no dearer
    than its goal, never by the size of the shape.
16. If walls and open edges shut a route's goal off from the walker, its time and memory go by the
    smaller side: the cells that the walker can reach within the budget, or those shut in with the
    goal. So a small island is refused quickly, however large the world around it is.
17. A cost below 1 on any start of a search always panics, whatever the goal and the budget.

## Other rules
- A flipped joint is a half twist, which swaps a walker's left and right, whichever two sides meet.
  So a cube has no flipped joint.
- An edge can't be glued to itself. That counts as gluing it twice.
- A resize is refused only if the face doesn't exist, or if a seam's edges would then differ in
  length. A seam between two of the face's own edges goes by the new size at both, so a tube can
  take any size, and a cone any square one. A seam between two faces never changes its length.
- If several seams are in a resize's way, the reason names the first of north, east, south and west.
- There are no diagonal lines. A heading is one of a face's four directions.
- The two routes to a place in a neighborhood disagree if they reach one cell but face different
  ways, and also if only one of them falls off an open edge. If both fall off, the place is outside.
- A place near a corner isn't ambiguous if the two routes agree. So nothing is marked at the tip of
  a cone made of one or two corners, such as a pillow's, where the cell diagonally past the tip is
  the walker's own. And on a cube, patches of cells show up again within the ambiguous quarter, a
  whole face past the corner.
- A flat floor can have ambiguous places, as an L of three rooms does. On a thin box, an unmarked
  place just behind the ambiguous ones can be the walker's own cell.
- A view across hundreds of faces doesn't have to be fast.
- A stamp that doesn't fit is refused whole. A separate call paints the parts that fit, and returns
  the rest.
- Importers can't compare shapes, surfaces or patches with `==`.
- A window that reaches far enough around a shape may show one cell several times.
- A line closes only when its cell, heading and handedness all repeat, so on a twisted band it takes
  two laps.
- A pattern's items are laid row by row. Of two that fall on one cell the later is the misfit, even
  if they're equal. A hole is never a misfit.
- A patch made from text has its middle character at (0, 0), or the later of two middle ones.
- A cube's faces are numbered front, right, back, left, top and bottom. They unfold as a cross
  around the front, with the back beyond the right.
- A search pays for each cell that it steps into, and never enters a wall. A start is free, and may
  be on a wall. A total may equal the budget, which is the largest Int unless one is given.
- In a spread, a tie for the nearest start goes to the earlier in the list, and a tie for the way
  back to north, east, south, then west. Cells are listed by total, then face, row and column.
- Of the cheapest routes, the answer has the fewest moves. Of those, at the first move where two
  differ, forward beats right, and right beats left.
- A search only asks for the costs of its starts, the cells that it comes to, and a route's goal and
  some cells around it, even beyond the budget. So a cost below 1 anywhere else goes unnoticed.
