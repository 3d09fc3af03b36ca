#!/bin/sh
# The runs that package.counts is taken from. Take it again after rewriting a hot loop, with
#   stet build bench/batch.stet -o tmp/batch --profile --for-package -- sh bench/train.sh
set -e
for load in tight hops ties village crowd sparse; do
  for threads in 1 4; do tmp/batch --load $load --threads $threads; done
done
