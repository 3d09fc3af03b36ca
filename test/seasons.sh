#!/bin/sh
# Long seasons, with reports, tolls and closing events that wait for the end, on real threads.
set -e
scratch=$(mktemp -d)
trap 'rm -r "$scratch"' EXIT
stet build tests/long_seasons.stet -o "$scratch/long_seasons"
"$scratch/long_seasons"
