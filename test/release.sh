#!/bin/sh
# A program that adds the package has to be released at the first try. That doesn't show from inside
# this project, so each of these programs gets a project of its own.
set -e

work=$(mktemp -d)
trap 'rm -r "$work"' EXIT

# Prints README.md's first block of code in this language.
first_block() {
  awk -v start='```'"$1" 'is_code && /^```$/ { exit } is_code; $0 == start { is_code = 1 }' README.md
}

first_block stet >"$work/first_example"
sh test/support/release.sh <"$work/first_example" >"$work/printed"
first_block text | diff - "$work/printed"
diff - "$work/printed" <<END
won 10865 of 20000 (54.33% ± 0.70%), in 11.5 moves on average
with one move less, it's harder
END

sh test/support/release.sh <test/standalone/combining.stet >"$work/printed"
diff - "$work/printed" <<END
won 25252 of 40000 (63.13% ± 0.48%) at skill 50, in 11.1 moves on average
5 wins in 10 games
END

sh test/support/release.sh <test/standalone/every_call.stet
