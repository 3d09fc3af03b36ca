#!/bin/sh
# Buffers and saved states that a run doesn't need don't multiply the time of its events.
set -e
scratch=$(mktemp -d)
trap 'rm -r "$scratch"' EXIT
stet build tests/spare_limits.stet -o "$scratch/spare_limits"
"$scratch/spare_limits"
