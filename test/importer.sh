#!/bin/sh
# Adds the package to a new project, as a user would, and runs and proves README.md's examples.
# An importer proves some of the package's claims again, without the searches saved in proofs/.
set -eu

package=$PWD
scratch=$(mktemp -d)
trap 'rm -rf "$scratch"' EXIT

# Prints README.md's code block in the given language that has the given number, from 1.
block() {
  awk -v start='```'"$1" -v n="$2" \
    '$0 == start { on = (++seen == n); next } /^```/ { on = 0 } on' "$package/README.md"
}

cd "$scratch"
stet new user tool empty
cd user
stet add "$package" scope/coarsen

for example in 1 2 3; do
  block stet $example > src/main.stet
  stet run src/main.stet > ../printed
  block text $example | diff - ../printed
  stet prove
done
