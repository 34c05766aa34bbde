# Reads what objdump prints, and checks the shifts in the pool's two loops. A build has a copy of
# each for every number of colors and every processor, and each copy is checked by itself.

function complain(message) {
  if (!(message in said)) print message
  said[message] = 1
  has_failed = 1
}

# There have to be six copies, each with this many shifts of whole vectors.
function expect_copies(loop, suffix, registers, fewest,    name, found) {
  for (name in functions) {
    if (name !~ "^<pool\\.Pool\\." loop "#[0-9a-f]+" suffix ">") continue
    found++
    if (shifts[name, registers] < fewest) {
      complain(name " has only " (shifts[name, registers] + 0) " shifts of " registers " registers")
    }
  }

  if (found != 6) complain(loop " has " (found + 0) " copies for " registers " registers, and not 6")
}

/^[0-9a-f]+ <.*>:$/ { name = $2; functions[name] = 1 }
/\.stet:[0-9]+/ { line = $1 }

$2 ~ /^vps(ll|rl)v?q$/ && match($3, /[yz]mm/) { shifts[name, substr($3, RSTART, 3)]++ }

# A shift of a single word means that a game is being played alone. Only the holes of a level are
# worked out that way, as its rules are made.
$2 ~ /^sh[lr]x?q?$/ && line ~ /core\/(digits|gravity)\.stet/ {
  if (name ~ /Holes\.of|Rules\.of|^<matchthree/) next
  complain(name " shifts a single word at " line)
}

END {
  # These are a little under what three colors need. AVX2 takes two shifts for a row.
  expect_copies("cascade_into", "\\.v4", "zmm", 55)
  expect_copies("cascade_into", "_v3", "ymm", 130)
  expect_copies("make_moves", "\\.v4", "zmm", 38)
  expect_copies("make_moves", "_v3", "ymm", 46)
  exit has_failed
}
