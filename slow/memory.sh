#!/bin/sh
set -e

# Expects each search to peak within the memory that README.md says to allow. It needs GNU time.
figure() { sed -n "s/.* \([0-9][0-9]*\) $1.*/\1/p" README.md | head -n 1; }
per_link=$(figure 'bytes a link')
per_point=$(figure 'bytes a point')
fixed=$(figure 'MB besides')

stet build bench/memory.stet -o tmp/memory >&2
status=0
for job in dense dense-refused line needle needle-refused small crystal gas; do
  env time -f %M -o tmp/peak.txt tmp/memory "$job" > tmp/sizes.txt
  read -r points limit < tmp/sizes.txt
  peak=$(($(cat tmp/peak.txt) * 1024))
  allowed=$((limit * per_link + points * per_point + fixed * 1000000))
  echo "$job: $((peak / 1000000)) MB of $((allowed / 1000000)) MB"
  [ "$peak" -le "$allowed" ] || status=1
done

exit $status
