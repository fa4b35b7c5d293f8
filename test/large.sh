#!/bin/sh
set -e

# The benchmark checks its own answers.
stet build bench/main.stet -o tmp/bench >&2
tmp/bench
