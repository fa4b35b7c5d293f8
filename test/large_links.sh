#!/bin/sh
set -e

# The benchmark checks its own answers. All of it takes about a minute, so this runs half.
stet build bench/links.stet -o tmp/links >&2
for word in crystal drifted vapor giant thousand; do tmp/links "$word"; done
