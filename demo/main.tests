test "the pond is harder than the meadow" {
  easy = matchthree.estimate(meadow, 200, 1)
  hard = matchthree.estimate(pond, 200, 1)
  expect verdict(hard, easy) == "harder than the one before"
  expect verdict(easy, hard) == "easier than the one before"
}
