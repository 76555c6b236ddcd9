# Release tricks

A few lines in src/ look as if they could be simpler. Each has a comment that begins with
`Release trick`. If you simplify one, `stet prove` and a plain `stet test` may well pass, but some
programs that import the package can no longer be released.

## What an importer's release can't see
Inside this project, the prover may use any of our claims and loop invariants. An importer's release
checks our code again, and for the most part it only has the types and the code to go by. That
matters in three ways.

**Guards.** gluedgrids.stet says `must only panic explicitly`, so each `require` and each range has
to be proved wherever it could fail. A function that takes a closure or a value type is checked
again for the importer's own, and there our claims don't count. If only a claim shows that a guard
is safe, the release is refused. So either move the guard into a function that isn't generic, or
write it as an explicit `panic`, which that line allows.

**Loops.** If the importer says `must terminate`, each of our loops has to be seen to end, again
without our claims. So the reason has to be in a type, or in a test that the loop makes.

**The importer's own claims.** If the importer says `claim never panics`, Stet does use our claims,
after proving them again for the importer's closures. They rule out the explicit panics. But that
proof is easily upset by a claim or a `proved require` that's added or taken away here.

## The tricks
| Where | The simpler form | Why that's refused | Caught by |
|-|-|-|-|
| `search_step`, in searches.stet | Calling `step` | Guard: `step` requires a cell on the shape. | `stet add` |
| `Trip.after`, in routes.stet | `moves + 1` | Guard: the sum has to be a `Size`. | `stet add` |
| `Surface.cut_out`, in surface.stet, and `Surface.paint`, in stamps.stet | Calling `at` | Guard: `at` requires a cell on the shape. | every_call.stet |
| `Room`, in steps.stet | `Int` | Loop: a walk only ends if the room ahead is never negative. | every_call.stet |
| `Shape.spread`, in spreads.stet | Testing `reached.has` | Loop: a spread only ends if its map grows. | every_call.stet |
| `Trip.must_enter_wall`, in routes.stet | A claim on it, in place of its caller's lemma | Own claims: a loop of routes can't be proved not to panic. | tour.stet |

## The test that catches it
test/importers.sh adds the package to a new project, and releases the programs in importers/ and in
README.md there. The last column says where it fails. It's part of `stet test --scripts`, but leaves
out tour.stet, which is slow. `sh slow/importers.sh` releases them all, so run that after you change
a search or its claims.

A newer Stet may not need a trick. To find out, write the simpler form and run slow/importers.sh.
