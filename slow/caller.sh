#!/bin/sh
# Proves caller/main.stet in a separate program that adds this package, as a user's would. There
# the prover goes through the package's code again with fewer of its claims, so the gate's proof of
# the same file doesn't show this. Run it from the project's top. The first run takes a few minutes.
set -e
package=$PWD
program=$(mktemp -d)
trap 'rm -rf "$program"' EXIT
cd "$program"
stet new . tool empty
stet add "$package" local/lattice
sed 's|^import lattice|import local/lattice|' "$package/caller/main.stet" > src/main.stet
stet prove --time-limit none
