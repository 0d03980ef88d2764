#!/bin/sh
# Runs the benchmark, which fails if a large graph exceeds the default work limit, or if two
# numberings of it disagree.
set -e
mkdir -p tmp
stet build bench/main.stet -o tmp/bench
tmp/bench
