#!/bin/sh
set -e

# Runs each program in README.md as a user would, and expects what its comments say that it prints.
package=$(pwd)
user=$(mktemp -d)
trap 'rm -rf "$user"' EXIT
cd "$user"
stet new . tool empty >&2
stet add "$package" geometry/skewbox >&2

program() {
  awk -v wanted="$1" '/^```/ { is_inside = ($0 == "```stet" && ++seen == wanted); next }
    is_inside' "$package/README.md"
}

count=$(grep -c '^```stet$' "$package/README.md")
for number in $(seq "$count"); do
  program "$number" > src/main.stet
  stet run src/main.stet > printed.txt
  sed -n 's|.*Console\.print(.*)  // ||p' src/main.stet | diff - printed.txt
done

# The example for a changing box has to be the very one that demo/changing_box.tests tries.
number=$(sed '/^fn path_through/q' "$package/README.md" | grep -c '^```stet$')
program "$number" | sed 's|geometry/skewbox|skewbox|' > shown.txt
sed -n '/^import /,$p' "$package/demo/changing_box.stet" | diff - shown.txt
