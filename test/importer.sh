#!/bin/sh
# Adds the package to a new project, as a user would, and runs and proves README.md's example there.
# An importer proves some of the package's claims again, without the searches saved in proofs/.
set -eu

package=$PWD
scratch=$(mktemp -d)
trap 'rm -rf "$scratch"' EXIT

# Prints README.md's code block in the given language.
block() {
  awk -v start='```'"$1" '$0 == start { on = 1; next } /^```/ { on = 0 } on' "$package/README.md"
}

cd "$scratch"
stet new user tool empty
cd user
stet add "$package" scope/coarsen
block stet > src/main.stet

stet run src/main.stet > ../printed
block text | diff - ../printed
stet prove
