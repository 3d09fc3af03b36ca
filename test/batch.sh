#!/bin/sh
# Runs the benchmark's loads at full size, on real threads. The counts of events and the checksums
# are those of the engine before it was tuned, which shared no queue or sort with this one.
set -e
scratch=$(mktemp -d)
trap 'rm -r "$scratch"' EXIT
stet build bench/batch.stet -o "$scratch/batch"

while read -r load events checksum; do
  for threads in 1 4; do
    "$scratch/batch" --load "$load" --threads $threads | grep " $events events, .* $checksum\$"
  done
done <<END
canals 31987731 8d43893b06f407a0
continent 18424622 27ead249399a5b1e
tight 9412108 519d2b8883b7ef7a
hops 16016000 a34930c690edf48b
ties 16016000 705b4ccb2f8512b2
village 1500028 96fe88246d73427a
token 1000001 ef630b691e51c24b
crowd 2200000 509b77e790eeabe7
sparse 2002000 8f8667500e108dac
END
