# Notes

## Open questions about the spec
None.

## Rules that must always hold
1. If I step across a seam and back, I'm where I was, and facing the way I was.
2. Edges of different lengths are never glued, and no edge is glued twice.
3. A seam doesn't tear the grid: what was on my right before it is on my right after it.
4. Walks and lines go where single steps do. A line has each step once, and ends only where it falls
   off or closes.
5. A neighborhood marks a place as ambiguous exactly when across-then-down disagrees with
   down-then-across.
6. Every cell has a value of its own, and writing one changes no other. Each item of a stamp is
   painted or reported, and no other cell changes.
7. A glue, a resize or a stamp that's refused changes nothing. A refused resize's reason is true.
8. A face has just the size that I asked for, when I added it or last resized it.
9. A box has no open edge.
10. I can release a program that calls any of the package's functions. If my function checks its
    cells and gives valid costs, it can state that its spread or route never panics.
11. If I replay a route with ordinary steps and turns, I enter no wall, end at the goal, and pay
    just its total. If I follow a spread's way back, I end at the start that it named.
12. Nothing is cheaper than a reported total, and nothing within the budget is reported as out of
    reach.
13. Seams make no difference: cutting a face in two and gluing it back changes no total, no nearest
    start and no route's moves.
14. A search's time and memory never go by the size of the shape. They go by the cells within the
    budget, and a route's by those no dearer than its goal. If walls and open edges shut that goal
    off, they go by the smaller side: the cells that the walker can reach within the budget, or
    those shut in with the goal.
15. A cost below 1 on any start of a search always panics, whatever the goal and the budget.

## Other rules
- An edge can't be glued to itself. That counts as gluing it twice.
- If several seams are in a resize's way, the reason names the first of north, east, south and west.
- A cube's faces are numbered front, right, back, left, top and bottom. They unfold as a cross
  around the front, with the back beyond the right.
- Importers can't compare shapes, surfaces or patches with `==`.
- A line closes only when its cell, heading and handedness all repeat, so on a twisted band it takes
  two laps.
- The two paths to a place in a neighborhood disagree if they reach one cell but face different
  ways, and also if only one of them falls off an open edge, as on a flat L of three rooms. If both
  fall off, the place is outside.
- A place isn't ambiguous if its two paths agree, even past a corner. So a window may show one cell
  several times, including the walker's own. That happens around a loop, at the tip of a cone or a
  pillow, and behind the ambiguous places on a cube or a thin box.
- Of two items of a pattern that fall on one cell, the later one, going row by row, is the misfit,
  even if they're equal. A hole is never a misfit.
- A patch made from text has its middle character at (0, 0), or the later of two middle ones.
- A search only asks for the costs of its starts, the cells that it comes to, and a route's goal and
  some cells around it. So a cost below 1 anywhere else goes unnoticed.
