#!/bin/sh
# Adds the package to a new project, and there releases and runs price.stet and every_call.stet from
# test/callers/. They say `must not panic`, and a release checks that differently for an added
# package than for the project's own code, so releasing them here wouldn't do.
set -eu
. test/callers/project.sh

add_package

releases_and_prints() {
  use_caller "$1"
  stet release src/main.stet --no-tests
  printed=$(out/main)
  echo "$1: $printed"
  [ "$printed" = "$2" ]
}

releases_and_prints price "59.97"
releases_and_prints every_call "every call returned"

# The deepest calls have to fit in far less stack on these.
stet release src/main.stet --no-tests --js js
stet release src/main.stet --no-tests --target wasm32-wasip1
