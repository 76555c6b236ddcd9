# Notes

## Open questions about the spec
- **What does "flipped" mean where the edges aren't opposite sides?** We take it as a half twist,
  which swaps a walker's left and right, whichever two sides meet. So a cube has no flipped joint.
  The other reading is "the x or y coordinates run opposite ways". The two agree for a band.
- **Do two routes disagree if they reach one cell but face different ways?** We say yes, and also
  if only one of them falls off an open edge. If both fall off, the place is outside.
- **Is a place near a corner ambiguous even if the two routes agree?** We say no. So nothing is
  marked at the tip of a cone made of one or two corners, such as a pillow's, where the cell
  diagonally past the tip is the walker's own. And on a cube, patches of cells show up again
  within the ambiguous quarter, a whole face past the corner. The other reading would mark every
  place that has a corner between its two routes.
- **May an edge be glued to itself?** We count that as gluing it twice, and refuse it.
- **Are there diagonal lines?** We say no. A heading is one of a face's four directions.
- **What does a stamp do where it doesn't fit?** It's refused whole. A separate call paints the
  parts that fit, and returns the rest.
- **Do views have to be fast across hundreds of faces?** We say no, and find each place by walking
  to it. Stepping on from its neighbor would be faster, but harder to prove.
- **Should importers be able to compare shapes, surfaces and patches with `==`?** They can't today.

## Rules that must always hold
1. If I step across a seam and back, I'm where I was, and facing the way I was.
2. Edges of different lengths are never glued, and no edge is glued twice.
3. A seam doesn't tear the grid: what was on my right before it is on my right after it.
4. A long walk ends where that many single steps would.
5. A neighborhood marks a place as ambiguous exactly when across-then-down disagrees with
   down-then-across.
6. Every cell has a value of its own, and writing one changes no other.
7. A glue or a stamp that's refused changes nothing.
8. A face has the size that I asked for, and keeps it. A box has no open edge.
9. A line has each single step once, and ends only where it falls off or closes.
10. Each item of a stamp is painted or reported, and no other cell changes.
11. I can release a program that calls any of the package's functions.

## Other rules
- A window that reaches far enough around a shape may show one cell several times.
- A line closes only when its cell, heading and handedness all repeat, so on a twisted band it takes
  two laps.
- A pattern's items are laid row by row. Of two that fall on one cell the later is the misfit, even
  if they're equal. A hole is never a misfit.
- A patch made from text has its middle character at (0, 0), or the later of two middle ones.
- A cube's faces are numbered front, right, back, left, top and bottom. They unfold as a cross
  around the front, with the back beyond the right.
