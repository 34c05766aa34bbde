test "the pond is harder than the meadow" {
  easy = matchthree.estimate(meadow, 200, 1)
  hard = matchthree.estimate(pond, 200, 1)
  expect verdict(hard, easy) == "harder than the one before"
  expect verdict(easy, hard) == "easier than the one before"
}

// This is here since the demo sees the package as another program does.
test "estimates that report the same are equal, whatever their levels and seeds" {
  easy = Level { ..meadow, goals: [:clear_gems(1)] }
  expect matchthree.estimate(easy, 10, 1)
    == matchthree.estimate(Level { ..easy, move_limit: 1 }, 10, 2)
}
