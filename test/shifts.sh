#!/bin/sh
# Finding runs and dropping gems have to use vector instructions. Losing them changes no answer, and
# the build doesn't always say so, so this reads the machine code.
set -e

if [ "$(uname -sm)" != "Linux x86_64" ] || ! command -v objdump >/dev/null; then
  echo "this reads x86-64 code for Linux, with objdump" >"${SKIP_FILE:-/dev/stderr}"
  exit 0
fi

work=$(mktemp -d)
trap 'rm -r "$work"' EXIT

stet build bench/main.stet -o "$work/bench"
objdump --disassemble --line-numbers --no-show-raw-insn "$work/bench" >"$work/code"
awk -f test/programs/shifts.awk "$work/code"
