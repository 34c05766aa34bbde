#!/bin/sh
# Releases the program on standard input in a project of its own, which adds the package as README.md
# says, and prints what the release prints. That has to be what the program's ordinary build prints.
set -e

package=$PWD
work=$(mktemp -d)
trap 'rm -r "$work"' EXIT

# A program in this project imports the package without its scope.
sed 's|^import matchthree|import games/matchthree|' >"$work/main.stet"

cd "$work"
stet new app tool empty >&2
cd app
stet add "$package" games/matchthree >&2
mv ../main.stet src/main.stet

stet release >&2
stet build >&2
out/main >../released
tmp/main >../built
diff ../built ../released >&2
cat ../released
