// A search asks for a start's cost and doesn't use the answer, and a release has to keep that call.
// test/importers.sh releases this from another project. Its name ends in .txt to hide it from
// `stet prove`, which would refuse these closures because they panic.

import gluedgrids { Pose, Shape, Surface }
import tasks

fn check_panics(what: Str, call: concurrent fn()) {
  tasks.isolated(() => call()) catch _ {
    Console.print("ok: {what}")
    return
  }

  panic("a start that costs 0 wasn't caught")
}

fn main() {
  // The compiler can't know that this is 0.
  free = Env.args().size
  (sheet, from) = (Shape.sheet(1, 1), Pose(0, 0, 0))
  land = Surface<Int>.filled(sheet, free)
  check_panics("a shape's spread", () => { _ = sheet.spread([from.cell], _ => free) })
  check_panics("a shape's route", () => { _ = sheet.route(from, :pose(from), _ => free) })
  check_panics("a surface's spread", () => { _ = land.spread([from.cell], cost => cost) })
  check_panics("a surface's route", () => { _ = land.route(from, :pose(from), cost => cost) })
}
