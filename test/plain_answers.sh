#!/bin/sh
# The tests in Stet run on one core, a lane at a time. This compares the analyser with the plain
# version in real builds, with and without AVX-512, and on several numbers of cores.
set -e
mkdir -p tmp
stet build plain/compare/main.stet -o tmp/compare
stet build plain/compare/main.stet --no-avx512 -o tmp/compare-avx2
expected=$(STET_CORES=1 tmp/compare)
for run in compare:3 compare:4 compare-avx2:2 compare-avx2:4; do
  found=$(STET_CORES=${run#*:} "tmp/${run%:*}")
  if [ "$found" != "$expected" ]; then
    echo "$run has the $found, where one core has the $expected" >&2
    exit 1
  fi
done
