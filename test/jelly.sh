#!/bin/sh
# Jelly has to be refused exactly where no game clears it. That takes long games, so they're played
# by an optimized build.
set -e

work=$(mktemp -d)
trap 'rm -r "$work"' EXIT

stet build test/programs/jelly.stet -o "$work/jelly"
"$work/jelly" "${1:-6}" "${2:-5000}"
