#!/bin/sh
# Releases and runs the programs in test/callers/, which say `must not panic`. Only a release holds
# them to that line, and checks that their deepest calls fit on the stack.
set -eu

mkdir -p tmp/callers

releases_and_prints() {
  stet release "test/callers/$1.stet" --no-tests -o "tmp/callers/$1"
  printed=$("tmp/callers/$1")
  echo "$1: $printed"
  [ "$printed" = "$2" ]
}

releases_and_prints price "59.97"
releases_and_prints every_call "every call returned"
