#!/bin/sh
# Moves the end of the demo's model from day 10 to day 100, on real threads.
set -e
scratch=$(mktemp -d)
trap 'rm -r "$scratch"' EXIT
stet build tests/longer_canals.stet -o "$scratch/longer_canals"
"$scratch/longer_canals"
