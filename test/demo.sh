#!/bin/sh
# Runs the demo unbroken, with each kind of limit. It exits with 1 unless its deliveries and final
# states match its sequential run's.
set -e
scratch=$(mktemp -d)
trap 'rm -r "$scratch"' EXIT
cd "$scratch"

field() { awk -v line="$1" -v column="$2" 'NR == line { print $column }' out; }

for threads in 1 2 3 4 16; do
  "$PROGRAM" --threads $threads > out
  grep -q '^The runs match\.$' out
done
test "$(field 1 2)" -gt 2000000
test "$(field 3 3)" -gt 0  # Events were rolled back.

# The sequential run's buffers are enough, thanks to cancelback.
peak=$(field 1 5)
"$PROGRAM" --threads 4 --buffers "$peak" > out
grep -q '^The runs match\.$' out
test "$(field 4 3)" -gt 0

# A cautious run needs just the same buffers.
"$PROGRAM" --cautious --threads 4 --buffers 14998 > out
grep -q '^4 threads: 2961682 events' out
grep -q '^51133 barges delivered 10218188 tonnes\.$' out
grep -q '^The runs match\.$' out
status=0
"$PROGRAM" --cautious --threads 4 --buffers 14997 > out 2> error || status=$?
test $status = 1
grep -q 'out of memory at time 756006:' error

# With some to spare, it rolls nothing back.
"$PROGRAM" --cautious --threads 4 > out
test "$(field 3 3)" = 0

# Every delivery is printed the same, even from a small and crowded network.
"$PROGRAM" --locks 50 --days 100 --threads 1 --log | grep '^day ' > expected
"$PROGRAM" --locks 50 --days 100 --threads 7 --log > out
grep '^day ' out | cmp - expected

# One buffer fewer is too few. What was printed before the shortage still stands.
status=0
"$PROGRAM" --locks 50 --days 100 --threads 4 --log --buffers $(($(field 1 5) - 1)) \
  > short 2> error || status=$?
test $status = 1
grep -q 'out of memory at time' error
grep '^day ' short > released
head -n "$(wc -l < released)" expected | cmp - released

# With no days, there are no events, and so no busiest lock.
"$PROGRAM" --days 0 --threads 4 > out
grep -q '^Sequential: 0 events ' out
grep -q '^4 threads: 0 events ' out
grep -q '^0 barges delivered 0 tonnes\.$' out
grep -q '^The runs match\.$' out
test "$(grep -c busiest out)" = 0

status=0
"$PROGRAM" --locks 1 > out 2> error || status=$?
test $status = 2
grep -q -e '--locks must be 2 to 1000000' error
