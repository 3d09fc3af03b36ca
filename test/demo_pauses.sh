#!/bin/sh
# Pauses the demo on real threads, every few hours and at its shortages.
set -e
scratch=$(mktemp -d)
trap 'rm -r "$scratch"' EXIT
cd "$scratch"

# Runs the demo, and expects the usual totals, in as many buffers as the first argument says.
check() {
  buffers=$1
  shift
  "$PROGRAM" "$@" > out
  grep -Eq "^[0-9]+ threads?: 2961682 events in $buffers buffers," out
  grep -q '^51133 barges delivered 10218188 tonnes\.$' out
  grep -q '^The runs match\.$' out
}

rounds() { awk '$2 == "rounds," { print $1 }' out; }

cat > shortages <<END
out of memory at time 20: 4098 buffers are needed, but there are only 4096
out of memory at time 47250: 8197 buffers are needed, but there are only 8196
END

for threads in 1 4; do
  check 14998 --threads $threads --buffers 14998 --pause-hours 1
  check 14998 --threads $threads --buffers 14998 --pause-hours 7 --cautious
  for options in "" "--pause-hours 24" "--cautious"; do
    check 16394 --threads $threads --buffers 4096 --grow $options
    grep '^out of memory' out | cmp - shortages
  done
done

# Each pause costs some rounds, and those of all the legs are added up.
check 20000 --threads 4 --buffers 20000
unbroken=$(rounds)
check 20000 --threads 4 --buffers 20000 --pause-hours 1
test "$(rounds)" -gt "$unbroken"

# It can grow from nothing.
check 16386 --threads 4 --buffers 0 --grow
grep -q '^out of memory at time 0: 4096 buffers are needed, but there are only 0$' out

# Without --grow, a shortage is still a failure.
status=0
"$PROGRAM" --threads 4 --buffers 14997 --pause-hours 24 > out 2> error || status=$?
test $status = 1
grep -q 'out of memory at time 756006:' error

status=0
"$PROGRAM" --pause-hours 0 > out 2> error || status=$?
test $status = 2

# No delivery is lost or printed twice.
"$PROGRAM" --locks 50 --days 100 --threads 1 --log | grep '^day ' > expected
"$PROGRAM" --locks 50 --days 100 --threads 7 --log --buffers 1 --grow --pause-hours 5 > out
grep '^day ' out | cmp - expected
