#!/bin/sh
# Runs the benchmark, which fails if a large graph exceeds the default work limit, or if its answers
# are wrong. The times don't matter here, so four shares of the graphs run side by side.
set -e
mkdir -p tmp
stet build bench/main.stet -o tmp/bench

runs=
for share in 1 2 3 4; do
  tmp/bench --share $share 4 &
  runs="$runs $!"
done

status=0
for run in $runs; do wait "$run" || status=1; done
exit $status
