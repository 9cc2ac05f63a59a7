#!/bin/sh
# The other tests run on one core, a lane at a time. This checks that a real build, with its threads
# and vectors, gives two whole pianos the plain analyser's answers, which the digest stands for.
set -e
mkdir -p tmp
stet build bench/main.stet -o tmp/pianos
for cores in 1 4; do
  found=$(STET_CORES=$cores tmp/pianos 2)
  if [ "$found" != "digest 67979dd3e8f492b0" ]; then
    echo "on $cores cores, the pianos have the $found" >&2
    exit 1
  fi
done
