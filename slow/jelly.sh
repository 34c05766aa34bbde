#!/bin/sh
# Runs test/jelly.sh on stacks of the full height, which takes minutes. Run it from the project's top.
exec sh test/jelly.sh 8 200000
