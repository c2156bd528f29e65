#!/bin/sh
# Tries the package from a program that has added it, as README.md says to. Nothing inside this
# project can stand in for that, since the compiler allows a package more than it allows its users.
set -eu

package=$PWD
scratch=$(mktemp -d)
trap 'rm -rf "$scratch"' EXIT

stet new "$scratch/desktop" tool empty
cd "$scratch/desktop"
stet add "$package" gpu/unhang

# Prints one of the project's files, with its imports written as a user would write them.
as_user() {
  sed -e 's|^import \.\./unhang|import gpu/unhang|' -e 's|^import \.\./|import gpu/unhang/|' "$1"
}

mkdir tests
for name in printing rig; do
  as_user "$package/tests/$name.tests" > "tests/$name.tests"
done

stet test tests/printing.tests
