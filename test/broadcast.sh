#!/bin/sh
# Broadcasts to up to 800,000 locks give the right results on real threads, with a pause or without.
set -e
scratch=$(mktemp -d)
trap 'rm -r "$scratch"' EXIT
stet build tests/large_broadcast.stet -o "$scratch/large_broadcast"
"$scratch/large_broadcast"
