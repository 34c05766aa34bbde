#!/bin/sh
# If a program's claims rest on the package's, its release proves those again, which takes minutes.
# It does so without proofs/found/, which isn't copied. Run this from the project's top.
set -e

printed=$(sh test/support/release.sh <test/standalone/claiming.stet)
test "$printed" = "won 25252 of 40000 (63.13% ± 0.48%) at skill 50, in 11.1 moves on average
5 wins in 10 games"
