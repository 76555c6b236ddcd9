# Reviews

## 2027-01-09, after "Resize a face"
I found no wrong answer, lost value or unexpected panic, and one small bug in a route's time.

### What I tried
All of it was from a released program that imports the package.
- 4,000 random shapes, made by adds, glues and resizes, against a model written in another language.
  It agreed on every refusal's wording, on 784,000 located places, and on 16,000 each of walks,
  lines, stamps, spreads and routes. They had many ties, walls, repeated starts, and costs and step
  counts at the limits of Int.
- Times, changing one argument at a time: turn costs, a cube of 512, 1.5 million faces, 2 million
  starts, starts a power of two apart, values of 200 KB, and faces as large as the largest Int.
- `from_text` with CR LF, a byte order mark, emoji, combining marks, blank rows and no text.
- Surfaces of text, of optionals and of surfaces, a shape with no faces, README.md's way to resize
  with optional values, and ways to replace a surface's shape, which the compiler refuses.

### Bugs
1. **A route to a wall searches the whole shape if the walker stands on that wall, and the goal has
   the other handedness.** A game may well count a unit's own cell as a wall, and `Pose.new` makes
   an unmirrored goal even for a walker that has been mirrored.
   ```stet
   walker = Pose { ..Pose(0, 5, 5, :east), is_mirrored: true }
   goal = Pose(0, 5, 5, :north)
   Shape.twisted_band(n, n).route(walker, :pose(goal), c => if c == goal.cell { none } else { 1 })
   ```
   - Right: none, at once. A wall can't be entered again, and turning doesn't mirror a walker.
     README.md says that a search tries all within its budget "unless the goal is a wall". With the
     goal and the wall at (6, 5), it does answer at once, even for n = 1,000,000,000.
   - Seen: none, but after 1 s and 220 MB for n = 1,000, and 12 s and 2 GB for n = 3,000. For
     n = 1,000,000,000 it hadn't answered when I stopped it at 20 s.

### For the owner to decide
- **Two rooms that share a seam can never change its length.** With faces of 5 by 3 and 4 by 3 glued
  east to west, making either 4 high is refused, so the editor still has to build the shape again.
  This is the open question in NOTES.md.
- **Without a budget, a goal that's hard or impossible to reach can hold up a game.** On a cube of
  1,024, a goal 4 cells away that's ringed by walls takes 4 s and 690 MB to refuse. On a huge cube,
  one step into a cell that costs 1,000 takes 1 s and 200 MB, and turning around on the spot with
  turns at 100,000 hadn't ended after 40 s. The rules allow all three.
- **An importer can't prove that its own call of `route` never panics.** README.md advised
  `claim never panics`. That worked around steps, walks, stamps, small views and spreads. Around a
  route the release fails on four of the package's panics, and `except` can't list them all, since
  some are in private functions. README.md now says so.

## 2027-01-09, a second review of the same code
I found no new bug. The code hasn't changed, so the bug and the questions above still stand.

### What I tried
All of it was from programs that import the package.
- JavaScript and Wasm builds against a native release, on 2,000 random shapes, many with sizes,
  offsets and costs past 2^53. All three printed the same refusals, walks, places, lines, stamps and
  searches.
- 27 kinds of caller's mistake in a release, such as a cost of 0 among a surface's own values, or a
  window that's edited until it's inside out. Each panicked. So did grids of 10^12 cells and more.
- A game's loop, with a write between each step, line, view, stamp or search. It took about as long
  on 200,000 faces, or on faces of 1,000 by 1,000, as on four small ones.
- Routes through a maze of 1,000 by 1,000, over open ground where very many tie, and of 4 million
  moves. A stamp of 4 million items, and `from_text` with 16 million. None took over 4 s.
- Views where one to eight corners meet, on a thin box and on an L of rooms, and a view and a stamp
  whose window is at the limits of Int.
- Changes during use. A kept spread, a copy of a shape and a frozen surface stay as they were, and
  the compiler refuses a resize during a line. A shape, a surface and a spread work as constants.
- A task's limits on memory and CPU time, which stop a huge search. I didn't let a search with no
  such limit fill the machine, so I haven't seen it panic as README.md says.
- README.md's five examples print what it shows. Its advice to `claim never panics` works around 13
  kinds of call, among them `resize`, `from_text`, `draw` and a surface's `spread`.

### For the owner to decide
- **A cost of 0 on a start is only caught sometimes.** A game may well give a town the cost 0. Take
  a sheet of 5 by 5 with 0 at (0, 0) and 1 elsewhere, and start there, facing east. A spread reaches
  all 25 cells, and a route to (1, 0) costs 1, but a route to (2, 0) panics. It's the caller's
  mistake, and NOTES.md allows this, but it could get past that game's tests.

You've already settled the next three as built, so these are just what they look like in use.
- **A flat floor can have ambiguous cells.** Glue rooms of 3 by 3 east and south of a third, to make
  an L. From the east room's (0, 2), facing north, the whole south room is ambiguous, and a stamp
  that reaches it is refused. The same stamp fits on the same cells from the middle room.
- **An unmarked place can be the walker's own cell, close by.** On `Shape.box(8, 8, 1)`, from the
  front's (0, 0), facing north, that's so at (-2, -2), just behind the ambiguous places.
- **A view across many faces is slow.** One of 1,025 by 1,025 takes 6 s on faces of one cell each,
  and 0.01 s on one face.
