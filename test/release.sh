#!/bin/sh
# Adds the package to a new project, and there releases and runs each program in test/callers/.
# They say `must not panic`, and a release checks that differently for an added package than for
# the project's own code, so releasing them here wouldn't do.
set -eu

package=$PWD
project=$(mktemp -d)
trap 'rm -rf "$project"' EXIT

cp package.stet "$project"
cd "$project"
mkdir src
stet add "$package" local/bigint

releases_and_prints() {
  sed 's|^import bigint|import local/bigint|' "$package/test/callers/$1.stet" > src/main.stet
  stet release src/main.stet --no-tests
  printed=$(out/main)
  echo "$1: $printed"
  [ "$printed" = "$2" ]
}

releases_and_prints price "59.97"
releases_and_prints every_call "every call returned"

# The deepest calls have to fit in far less stack on these.
stet release src/main.stet --no-tests --js js
stet release src/main.stet --no-tests --target wasm32-wasip1
