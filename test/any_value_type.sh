#!/bin/sh
# `stet prove` covers generic code only for the types and closures that this package gives it.
# Publishing proves each claim again for any importer's, but only warns if it can't. So this writes
# a release to a scratch folder, and fails unless every claim was proved that way.
set -eu

scratch=$(mktemp -d)
trap 'rm -rf "$scratch"' EXIT

# Publishing leaves a file in the package's folder, so it's given a copy.
mkdir "$scratch/package" "$scratch/site"
cp -R ./*.stet src proofs "$scratch/package"
cd "$scratch/package"

status=0
stet publish ../site gluedgrids 0 > ../report 2>&1 || status=$?
cat ../report
[ "$status" -eq 0 ]
grep -q "Programs that trust gluedgrids will assume its claims" ../report
