fn expect_split_in_order(games: GameCount) {
  batches = batch_count(games)
  starts = List.filled_by(batches + 1, batch => batch_start(batch, batches, games))
  expect starts[0] == 0 and starts[batches] == games
  for batch in 0..batches { expect starts[batch] < starts[batch + 1] }
}

test "the batches cover all the games, and none is empty" (games: GameCount) {
  expect_split_in_order(each(games, games % 500_000 + 1, 1, 20_000, 1 << 56))
}
