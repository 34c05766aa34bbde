// Returns a tally with these counts, which may be of more games than a test could record.
pub fn with_counts(games: Size, take wins_by_moves: List<Size>, reshuffles: Size = 0) -> Tally {
  while wins_by_moves.last() == 0 { _ = wins_by_moves.pop() }
  Tally { games, reshuffles, wins_by_moves }
}

fn tally_of(endings: [(Bool, u8)]) -> Tally {
  var tally = Tally.new()
  for (is_won, moves) in endings {
    tally.count_reshuffle()
    tally.count_reshuffle()
    tally.record(Outcome { is_won, moves })
  }

  tally
}

test "only wins are counted by their moves" {
  tally = tally_of([(true, 3), (false, 9), (true, 1), (true, 3)])
  expect tally == Tally { games: 4, reshuffles: 8, wins_by_moves: [0, 1, 0, 2] }
  expect tally.wins() == 3
}

test "merging two tallies is like keeping one" (first: List<(Bool, u8)>, second: List<(Bool, u8)>) {
  var merged = tally_of(first)
  merged.merge(tally_of(second))
  expect merged == tally_of(first + second)
}
