#!/bin/sh
# An importer's release checks this package's code again, for the importer's own types and without
# the help of our claims. So it can refuse code that passes every check here. This releases each
# sample program as a user would, in a new project that has added the package.
set -eu

package=$(pwd)
scratch=$(mktemp -d)
trap 'rm -rf "$scratch"' EXIT

# A release only checks the code that it reaches, so a new function needs a call in the sample.
for name in $(sed -n 's/^pub fn [A-Za-z]*\.\([a-z_]*\).*/\1/p' src/*.stet); do
  grep -q "\.$name(" tests/every_call.stet || { echo "No sample calls $name."; exit 1; }
done

mkdir "$scratch/samples"
cp tests/every_call.stet tests/never_panics.stet "$scratch/samples"
awk -v folder="$scratch/samples" '
  /^```/ { file = "" }
  file { print > file }
  /^```stet$/ { file = folder "/readme_" ++count ".stet" }
' README.md

# A search asks for a start's cost and doesn't use the answer, and a release has to keep that call.
# This sample has no file of its own, where `stet prove` would refuse its closures.
cat > "$scratch/samples/free_starts.stet" <<'END'
import gluedgrids { Pose, Shape, Surface }
import tasks

fn check_panics(what: Str, call: concurrent fn()) {
  tasks.isolated(() => call()) catch _ {
    Console.print("ok: {what}")
    return
  }

  panic("a start that costs 0 wasn't caught")
}

fn main() {
  // The compiler can't know that this is 0.
  free = Env.args().size
  (sheet, from) = (Shape.sheet(1, 1), Pose(0, 0, 0))
  land = Surface<Int>.filled(sheet, free)
  check_panics("a shape's spread", () => { _ = sheet.spread([from.cell], _ => free) })
  check_panics("a shape's route", () => { _ = sheet.route(from, :pose(from), _ => free) })
  check_panics("a surface's spread", () => { _ = land.spread([from.cell], cost => cost) })
  check_panics("a surface's route", () => { _ = land.route(from, :pose(from), cost => cost) })
}
END

cd "$scratch"
stet new app tool empty
cd app
stet add "$package" local/gluedgrids

for sample in ../samples/*.stet; do
  echo "Releasing $sample"
  sed 's|^import gluedgrids|import local/gluedgrids|' "$sample" > src/main.stet
  stet release
  out/main > /dev/null
done
