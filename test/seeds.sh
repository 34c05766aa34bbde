#!/bin/sh
# Combining seeds has to give an honest margin of error. That takes 20 million games to see, so
# they're played by an optimized build.
set -e

work=$(mktemp -d)
trap 'rm -r "$work"' EXIT

stet build test/programs/seeds.stet -o "$work/seeds"
"$work/seeds"
