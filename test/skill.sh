#!/bin/sh
# No game may be played at a skill outside 0 to 100. That's a panic, which only a script can expect.
set -e

work=$(mktemp -d)
trap 'rm -r "$work"' EXIT

stet build test/programs/skill.stet --dev -o "$work/skill"
for call in estimate play; do
  for skill in 0 100; do
    test "$("$work/skill" $call $skill)" = "played 5"
  done

  for skill in -1 101; do
    if "$work/skill" $call $skill 2>"$work/log"; then
      echo "$call accepted a skill of $skill"
      exit 1
    fi

    grep Skill "$work/log"
  done
done
