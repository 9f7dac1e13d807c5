#!/bin/sh
# Adds the package to a new program, and runs README.md's example there. Some mistakes only show
# from outside: an import from the project's root, for one, then starts at the other program's root.
set -eu

package=$(pwd)
work=$(mktemp -d)
trap 'rm -rf "$work"' EXIT

# Prints the Nth block of code in README.md.
readme_block() {
  awk -v wanted="$1" '/^```/ { fences++; next } fences == 2 * wanted - 1' "$package/README.md"
}

mkdir "$work/src"
cd "$work"
cp "$package/package.stet" .
readme_block 1 > src/main.stet
readme_block 2 > expected.txt

stet add "$package" local/schemafit
stet run src/main.stet > printed.txt
diff expected.txt printed.txt
