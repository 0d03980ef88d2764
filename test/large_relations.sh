#!/bin/sh
# Like large.sh, for graphs with relations.
set -e
mkdir -p tmp
stet build bench/relations.stet -o tmp/bench_relations
tmp/bench_relations
