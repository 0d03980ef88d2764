#!/bin/sh
# Like large.sh, for fat trees, racks and clients.
set -e
mkdir -p tmp
stet build bench/installations.stet -o tmp/bench_installations
tmp/bench_installations
