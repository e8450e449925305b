#!/bin/sh
set -e

# The benchmark fills, recovers and reads a chip of 1 GiB, and panics if any of its bytes go missing.
stet build bench/main.stet -o tmp/bench
tmp/bench
