// A program that asks for all of its loops to end. test/importers.sh releases this from another
// project.

import gluedgrids { Pose, Shape }

must terminate

fn main() {
  Console.print("{Shape.cube(4).walk(Pose(0, 0, 0), Env.args().size) is none}")
}
