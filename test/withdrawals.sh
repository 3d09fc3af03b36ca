#!/bin/sh
# A rollback that withdraws 100,000 messages takes time in proportion to them.
set -e
scratch=$(mktemp -d)
trap 'rm -r "$scratch"' EXIT
stet build tests/withdrawals.stet -o "$scratch/withdrawals"
"$scratch/withdrawals"
