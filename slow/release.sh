#!/bin/sh
# Releases test/ends.sh's program, and runs it. Start it from the package's folder. It takes a few
# minutes, since any release proves the package's `proved require`s for the program's own types.
set -eu

program=$(mktemp -d)
trap 'rm -rf "$program"' EXIT
test/ends.sh "$program"
cd "$program"

stet release
printf '[95, 90, 75]\n%.0s' 1 2 3 4 5 6 > expected
out/main | diff expected -
