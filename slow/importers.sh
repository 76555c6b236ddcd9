#!/bin/sh
# Runs test/importers.sh with the sample that takes too long for the gate.
exec sh test/importers.sh importers/tour.stet
