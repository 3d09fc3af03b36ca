#!/bin/sh
# Runs handlers that fail and that make bad sends on real threads, both in futures that are rolled
# back and in events that become final. It also pauses, changes and carries on generated runs.
set -e
scratch=$(mktemp -d)
trap 'rm -r "$scratch"' EXIT
stet build tests/on_threads.stet -o "$scratch/on_threads"
"$scratch/on_threads"
