# gluedgrids

gluedgrids is a Stet package for games and simulations whose map isn't one flat grid. It joins
rectangular grids edge to edge, into a cube, a tube, a twisted band or a shape of your own, and
stores a value in each cell.

The hard part of such a map is its seams. A planet that's mapped onto a cube has six flat faces, and
their directions disagree where they meet. If you walk north off the front and on across the top,
you come down the back heading south, with your column counted from the other side. And only three
faces meet at a corner, where a flat map would have four, so a cell that's diagonally past a corner
has no single place.

The package handles that for you. It carries a walker's position and heading across every seam,
walks straight lines, stamps patterns, cuts out flat views, and finds distances and cheapest routes.
Where no single flat answer exists, it says so.

The rules for gluing, stepping, viewing, stamping and searching a shape are proved, for every shape
at any size. Speed, the wording of errors and a few smaller jobs are only tested.
[What's proved](#whats-proved) and [What's only tested](#whats-only-tested) have the full lists.

## Getting started
You need `stet` on your PATH, and a copy of this folder that's named gluedgrids. From the folder
that holds that copy, create a project and add the package to it:
```sh
stet new planet tool empty
cd planet
stet add ../gluedgrids local/gluedgrids
```
Replace src/main.stet with this program:
```stet
import local/gluedgrids { BoxFace, Patch, Pose, Shape, Surface, Window }

fn main() {
  var planet = Surface<Char>.filled(Shape.cube(4), '.')

  // A walker in the front face's top right cell, facing north, lays a road around the planet.
  start = Pose(BoxFace.front.number, 3, 0, :north)
  for pose in planet.shape.line(start).list() { planet.set(pose.cell, '|') }

  // A stamp can lie across a seam. Items that are none are holes.
  hut = Patch<Char?>.from_text("^..\n#..\n...", symbol => if symbol == '.' { none } else { symbol })
  planet.stamp(start, hut)

  view = planet.cut_out(start, Window.around(2))
  Console.print(view.draw(sample => match sample {
    :value(symbol) => symbol
    :outside => ' '
    :ambiguous => '?'
  }))
}
```
Then run it:
```sh
stet run
```
It prints what the walker sees from the middle of the picture: the road, and the hut to its left.
Each `?` is past the cube's corner, where going across and then up leads to a different place from
going up and then across.
```text
..|??
.^|??
.#|..
..|..
..|..
```
You can run each of the examples below in the same way. For a longer tour, which draws an unfolded
cube and a twisted band, run `stet run demo/main.stet` in the package's own folder.

## Shapes
A `Shape` is faces and seams, with no values. `Shape.cube`, `box`, `sheet`, `tube`, `twisted_band`,
`torus` and `klein_bottle` make the usual ones, or you can glue your own:
```stet
import local/gluedgrids { Edge, Pose, Shape }

fn main() {
  var shape = Shape.new()
  hall = shape.add_face(5, 3)
  tower = shape.add_face(3, 8)
  shape.glue(Edge(hall, :east), Edge(tower, :north))
  shape.glue(Edge(tower, :south), Edge(hall, :west), :flipped)

  if shape.walk(Pose(hall, 4, 0, :east), 1) is some(pose) {
    Console.print("{pose.cell.x}, {pose.cell.y}, facing {pose.heading.name}")  // 2, 0, facing south
  }
}
```
- A `Cell` is a face's number with an x from the west and a y from the north, all counted from 0.
- A `Pose` is a cell, a heading (north, east, south or west), and whether the walker is mirrored.
  `turned_left`, `turned_right` and `turned_around` go by the walker's own hands.
- A `:plain` joint tapes two faces together, fronts up, whichever sides meet. A `:flipped` one has
  a half twist, and mirrors what crosses it. An edge that isn't glued is open.

| On a `Shape` | What it does |
|-|-|
| `glue(a, b, joint)` | Joins two open edges of one length, or fails with a `GlueError`. |
| `resize(face, width, height)` | Gives a face a new size and keeps its seams, or fails with a `ResizeError`. |
| `step(pose)`, `step_back(pose)` | Moves one cell. Returns none at an open edge. |
| `walk(pose, steps)` | Moves any number of cells, backward if it's negative. |
| `line(pose)` | Yields each pose ahead, until the line closes or reaches an open edge. |
| `locate(pose, across, down)` | Returns `:at(pose)`, `:outside`, or `:ambiguous` with both paths' ends. |
| `neighborhood(pose, window)` | Returns a `Patch` of what `locate` finds at each offset. |
| `has(cell)`, `each_cell(visit)`, `face_count()`, `width(face)`, `height(face)`, `length(edge)`, `seam(edge)` | Describe the shape. |

The two paths of `locate` go across and then down, and down and then across. Their ends come in a
`Routes`, which has nothing to do with the `Route` that a search finds.

## Surfaces
A `Surface<T>` has a `shape`, which no longer changes, and a value for each of its cells.

| On a `Surface` | What it does |
|-|-|
| `filled(shape, value)`, `filled_by(shape, value_at)` | Makes a surface. |
| `at(cell)`, `set(cell, value)` | Reads or changes a value. `get(cell)` is `at` for a cell that may not exist. |
| `cut_out(pose, window)` | Copies a neighborhood's values into a `Patch`. |
| `stamp(pose, pattern)` | Paints a `Patch<T?>`. It fails with a `Misfit` if an item is outside, is ambiguous, or wraps onto another. |
| `stamp_lossy(pose, pattern)` | Paints the items that fit, and returns a `Misfit` for each of the rest. |

A `Patch` is a flat rectangle over a `Window`, with `filled_by`, `from_text`, `get`, `each`, `map`
and `draw`. In a neighborhood or a pattern the walker is at (0, 0) and faces up, so x is toward its
right hand and y is behind it.

## Resizing a face
A face grows or shrinks at the east and the south, in constant time. Its seams stay, so a resize is
refused if one would then join edges of different lengths. A tube can take any size, but a cube's
face can't change at all. A `ResizeError` prints as a reason that you can show, and is one of:
- `:no_such_face(face)`
- `:different_lengths(edge, length, other, other_length)`, with an edge of the face, the edge that
  it's glued to, and the lengths that they would have.

A surface keeps the shape that it was made with. So resize a copy, and make a new surface from that:
```stet
import local/gluedgrids { Cell, Shape, Surface }

fn main() {
  room = Surface<Char>.filled(Shape.sheet(3, 2), '#')

  var shape = copy room.shape
  shape.resize(0, 5, 4) catch reason {
    Console.print("Can't resize the room: {reason}")
    return
  }

  // `get` is none for a cell that the old surface doesn't have.
  larger = Surface<Char>.filled_by(shape, cell => room.get(cell) else '.')
  Console.print("{larger.at(Cell { face: 0, x: 2, y: 1 })}")  // #
  Console.print("{larger.at(Cell { face: 0, x: 4, y: 3 })}")  // .
}
```
A cell or a pose that you kept may be gone after a face shrinks, so test it with `has`.

## Distances and routes
Both searches take a closure that gives the `Cost` of stepping into a cell, which is 1 or more, or
none for a wall. On a `Surface` it's passed the cell's value, and on a `Shape` the cell. A start
isn't paid for, and may be on a wall, but a cost below 1 there always panics. A total may equal the
`budget`, but not exceed it. That's the largest Int unless you give one.

A **spread** goes out from a list of cells, and says how far each cell is and whose it is.
```stet
import local/gluedgrids { Cell, Cost, Shape, Surface }

table cost_of(symbol: Char) -> Cost? {
  '#'  => none
  '^'  => 3
  else => 1
}

fn main() {
  var land = Surface<Char>.filled(Shape.tube(8, 1), '.')
  land.set(Cell { face: 0, x: 1, y: 0 }, '#')
  land.set(Cell { face: 0, x: 4, y: 0 }, '^')

  towns = [Cell { face: 0, x: 0, y: 0 }, Cell { face: 0, x: 3, y: 0 }]
  spread = land.spread(towns, cost_of, budget: 2)
  for cell in spread.cells() {
    reach = spread.get(cell) else continue
    Console.print("{cell.x} is {reach.total} from town {reach.nearest}")
  }
}
```
```text
0 is 0 from town 0
3 is 0 from town 1
2 is 1 from town 1
7 is 1 from town 0
6 is 2 from town 0
```
- `get(cell)` is none if the cell wasn't reached. Otherwise it's a `Reach`, with the least `total`,
  the position of the `nearest` start, and the `way_back`. That's the heading whose step leads to
  the previous cell, and is none on a start. Ties go to the earlier start, and then to north, east,
  south and west.
- `cells()` makes a list of the reached cells, by total and then by face, row and column.

A **route** takes a walker to a `Goal`, which is `:cell(cell)` or an exact `:pose(pose)`. Its
`on_cell()` is the cell, either way.
```stet
import local/gluedgrids { BoxFace, Cell, Pose, Shape }

fn main() {
  planet = Shape.cube(3)
  walker = Pose(BoxFace.front.number, 1, 1, :north)
  pole = Cell { face: BoxFace.top.number, x: 1, y: 1 }
  home = Cell { face: BoxFace.back.number, x: 1, y: 1 }

  found =
    planet.route(walker, :cell(home), cell => if cell == pole { none } else { 1 }, turn_cost: 1)
  if found is some(route) {
    // [right, forward, forward, forward, forward, forward, forward] costs 7
    Console.print("{route.moves} costs {route.total}")
  }
}
```
- A `Route` has its `moves`, the `poses` after each, and its `total`. The answer is none if there's
  no route within the budget.
- Each `Move` is `:forward`, `:right` or `:left`, by the walker's own hands. A quarter turn costs
  `turn_cost`, which is 0 by default.
- A route has the least total, and then the fewest moves. After that, at the first move where two
  differ, forward beats right and right beats left.

## Mistakes that panic
These are checked at run time. A size below 1, an inside-out window, or a cell, pose or face that
isn't on the shape is the caller's mistake, and panics. So is a negative turn cost or budget, or a
cost below 1 on a start, or on any other cell that a search asks about. `get`, `has`, `seam`, `glue`
and `resize` accept any cell, edge or face, so test outside input with `has`. A surface, patch or
search that's too large for memory also panics.

## What's proved
These hold for every shape that can be built, at any size. See also
[Where the proofs stop](#where-the-proofs-stop).

**Shapes**
- Edges of different lengths are never glued, and no edge is glued twice. Any two open edges of one
  length can be glued.
- A face keeps its number, and only a resize of that face changes its size.
- A resize that succeeds gives the face just the size that was asked for, and changes no seam. It's
  refused exactly when there's no such face, or a seam would join edges of different lengths. Asking
  for the size that a face has succeeds, and changes nothing.
- A glue or a resize that's refused changes nothing, and the reason that it gives is true.
- The ready-made shapes have the sizes that were asked for. Those of one face wrap around at just
  the edges that they should. A box or a cube has no open edge and no flipped joint, and each step
  on it is what an ant would do on a solid one.
- `each_cell` comes to every cell once, a face at a time and then row by row, and stops at the first
  visit that fails.

**Steps and neighborhoods**
- Stepping and then stepping back restores the position, the heading and the handedness.
- Only an open edge stops a step, and only a flipped joint mirrors the walker. Two walkers who are
  side by side on a face are still side by side, the same way round, after a step.
- A walk ends where that many single steps do.
- A line yields its start and then each single step, and no pose twice. It always ends, and only at
  an open edge or just before it would repeat its start.
- A neighborhood marks a place as ambiguous exactly when going across and then down disagrees with
  going down and then across. An offset that stays on the walker's face is never ambiguous.

**Values and stamps**
- A surface has a value for just its shape's cells, and a patch for just its window's places.
  `filled`, `filled_by` and `map` put each value in its place. Writing one by `set`, or through `at`
  or `get`, changes no other. `cut_out` has the value of each cell that it locates.
- A stamp paints each item on the cell that `locate` finds for it, and changes no other cell, so
  `cut_out` reads every item back. It's refused exactly when an item is outside, is ambiguous or
  falls on an earlier one's cell. Then it names the first of those, and changes nothing.
  `stamp_lossy` paints all the others, and returns just the misfits, row by row.

**Searches**
- A spread reaches just the cells that are within the budget. Each has the least total from any
  start, and a tie goes to the earlier start. `cells` lists each of them once, in order.
- Following a spread's way back ends at the start that it named, and the costs add up to the total.
  Only that start may be a wall. Ties for the way back go to north, east, south, then west.
- Replaying a route by ordinary steps and turns goes through its poses, enters no wall, ends at the
  goal and costs just its total, which is within the budget. No other route beats it, by total, by
  number of moves or by the first move that differs. The answer is none only if there's no route
  within the budget.
- A search always ends.

**Panics**
- The ready-made shapes never panic, and nor do `add_face`, `glue`, `resize`, `has`, `seam`, `get`
  and `each_cell`. Given cells that are on the shape, nor do `walk`, `line`, `locate`, `set` and
  the stamps.
- `neighborhood`, `cut_out` and `filled` don't either, up to 2^56 cells in a window or a face.
- Given valid costs, and starts and a goal on the shape, `spread` and `route` never panic.

## What's only tested
- A patch's `from_text` and `draw` do what they should, and so does its `each`, which is only proved
  as a stamp uses it.
- `filled_by` calls its closure once for each place, and a patch's does so row by row.
- A surface's searches end without a panic, and its `route` matches its shape's.
- Cutting faces and gluing them back changes no search.
- A cost below 1 on a start always panics. Most of the other mistakes above have a test too.
- A wall or a small island is refused without searching the world around it.
- Searches work at their real sizes (test/large_searches.stet), and a resize stays fast on a huge
  shape (test/large_resizes.stet).
- Errors are worded as they should be.
- A program that imports the package can be released, even if it claims that its calls never panic,
  and this page's examples print the pictures and lists that it shows (test/importers.sh).

## Limits
### Time and memory
A step takes constant time. A walk, and each place in a neighborhood or a stamp, takes time for each
seam on the way, but goes around a loop at most twice. So a view across hundreds of faces is slow:
4,096 cells square takes about 0.5 s on one face, and 20 s on faces of 16 by 16.

A search's time and memory go by the cells within the budget, and a route's by those no dearer than
its goal. Spreading over a cube of 512 takes about 0.5 s and 140 MB, and crossing it 1 to 3 s and
300 MB.

A goal on a wall is refused at once, unless the walker is on it and only has to turn. If walls and
open edges shut the goal off from the walker, time and memory go by the smaller side: the cells that
the walker can reach within the budget, or those that are shut in with the goal. An island may lie
across seams. In a world of any size, one of 10,000 cells is refused in about 0.02 s, and one of a
million in 2 s and 500 MB. To find that out, a route may ask for the costs of cells around its goal,
even beyond the budget.

A route may still be slow in these cases, so give a budget if they can arise on a huge shape:
- Both sides are large.
- Only handedness rules a route out, as when a walker on a cube is asked to arrive mirrored.
- The goal or the turns are very dear, since the search first tries everything that's cheaper.

### Where the proofs stop
- The rules for searches are proved for a `Shape`'s. Of a `Surface`'s, it's only proved that a
  spread's answer is right.
- The rules for `filled_by`, `map` and the searches are for closures that only compute a value.
- Nothing is proved about how long a call takes, or about running out of memory.
- The proofs cover your own value types too. That part is proved by test/any_value_type.sh, which
  `stet test --scripts` runs, since `stet prove` alone only tries a few types. If a claim of yours
  relies on one of these rules, Stet may prove it again for your types.
- Stet doesn't use these proofs for your program's `must` lines. `must not panic` refuses even a
  step, so put `claim never panics` on your own functions instead. `must terminate` refuses running
  through a whole `line`, so call its `next` in a loop that has a limit.

### Stating that your search never panics
Test your cells with `has`, and give valid costs. Then `claim never panics` needs no exception, on a
shape or on a surface. A search that's too large to store runs out of memory, which no claim in Stet
covers.
```stet
import local/gluedgrids { BoxFace, Cell, Pose, Shape }

fn distance(shape: Shape, from: Pose, to: Cell) -> Int {
  claim never panics

  if not shape.has(from.cell) or not shape.has(to) { return 0 }
  shape.route(from, :cell(to), _ => 1, budget: 30)?.total else -1
}

fn main() {
  walker = Pose(BoxFace.front.number, 1, 1, :north)
  home = Cell { face: BoxFace.back.number, x: 1, y: 1 }
  Console.print("{distance(Shape.cube(4), walker, home)}")  // 8
}
```
Stet then proves the search for every closure that your program gives it, even in a function with no
claim. So none of those may panic, on any cell or value. Write `cell => try costs.get(cell)`, and
not `cell => costs.at(cell)`, and make a `Cost` from a plain Int by `Cost.of`. The same claim around
another of the package's calls, such as `step_back`, can have that effect too.

## Working on the package
To check the proofs and run all the tests, run `stet prove --thorough` and then
`stet test --thorough --scripts` in this folder. [AGENTS.md](AGENTS.md) says where the code, the
claims and the tests are.
