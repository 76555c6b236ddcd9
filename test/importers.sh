#!/bin/sh
# An importer's release checks this package's code again, for the importer's own types and without
# the help of our claims. So it can refuse code that passes every check here. This releases each
# sample program as a user would, in a new project that has added the package.
set -eu

package=$(pwd)
scratch=$(mktemp -d)
trap 'rm -rf "$scratch"' EXIT

mkdir "$scratch/samples"
awk -v folder="$scratch/samples" '
  /^```/ { file = "" }
  file { print > file }
  /^```stet$/ { file = folder "/readme_" ++count ".stet" }
' README.md

cd "$scratch"
stet new app tool empty
cd app
stet add "$package" local/gluedgrids

for sample in ../samples/*.stet; do
  echo "Releasing $sample"
  cp "$sample" src/main.stet
  stet release
  out/main
done
