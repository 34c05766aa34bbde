#!/bin/sh
# Ordinary tests run vector code a lane at a time. This runs the real instructions, both the widest
# that the processor has and those without AVX-512, and compares them with the plain version.
set -e

work=$(mktemp -d)
trap 'rm -r "$work"' EXIT

stet build test/programs/compare.stet -o "$work/widest"
"$work/widest"

stet build test/programs/compare.stet --no-avx512 -o "$work/narrow"
"$work/narrow"
