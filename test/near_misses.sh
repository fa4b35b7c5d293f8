#!/bin/sh
set -e

# The benchmark checks its own answers and times.
stet build bench/near_misses.stet -o tmp/near_misses >&2
tmp/near_misses
