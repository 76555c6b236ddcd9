#!/bin/sh
# Releases the programs in importers/ and README.md as a user would, in a new project that has added
# the package. That can refuse code which passes every other check, as RELEASE_TRICKS.md explains.
# It leaves out tour.stet, which slow/importers.sh passes as an argument.
set -eu

package=$(pwd)
scratch=$(mktemp -d)
trap 'rm -rf "$scratch"' EXIT

# A release only checks the code that it reaches, so a new function needs a call in the sample.
for name in $(sed -n 's/^pub fn [A-Za-z]*\.\([a-z_]*\).*/\1/p' src/*.stet); do
  grep -q "\.$name(" importers/every_call.stet || { echo "No sample calls $name."; exit 1; }
done

mkdir "$scratch/samples"
cp importers/every_call.stet importers/never_panics.stet "$@" "$scratch/samples"
cp importers/free_starts.stet.txt "$scratch/samples/free_starts.stet"

# A block of text in README.md is what the example before it prints.
awk -v folder="$scratch/samples" '
  /^```/ { file = "" }
  file { print > file }
  /^```stet$/ { file = folder "/readme_" ++count ".stet" }
  /^```text$/ { file = folder "/readme_" count ".stet.expected" }
' README.md

cd "$scratch"
stet new app tool empty
cd app
stet add "$package" local/gluedgrids

for sample in ../samples/*.stet; do
  echo "Releasing $sample"
  sed 's|^import gluedgrids|import local/gluedgrids|' "$sample" > src/main.stet
  stet release
  out/main > ../printed
  if [ -f "$sample.expected" ]; then diff "$sample.expected" ../printed; fi
done
