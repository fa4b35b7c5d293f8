#!/bin/sh
set -e

# Runs each program in README.md as a user would, and expects what its comments say that it prints.
package=$(pwd)
user=$(mktemp -d)
trap 'rm -rf "$user"' EXIT
cd "$user"
stet new . tool empty >&2
stet add "$package" geometry/skewbox >&2

count=$(grep -c '^```stet$' "$package/README.md")
for number in $(seq "$count"); do
  awk -v wanted="$number" '/^```/ { is_inside = ($0 == "```stet" && ++seen == wanted); next }
    is_inside' "$package/README.md" > src/main.stet
  stet run src/main.stet > printed.txt
  sed -n 's|.*Console\.print(.*)  // ||p' src/main.stet | diff - printed.txt
done
