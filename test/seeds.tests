// Each seed keeps its games, and shares none with another.
import matchthree { estimate, play }
import ./support/levels { readme_level, small_level }
import ./support/plain

const golden_step: u64 = 0x9E37_79B9_7F4A_7C15

// Returns 20 seeds from 1 on, with wrapping.
fn seeds_by(step: u64) -> List<Int> { List.filled_by(20, i => Int.wrap(1 +% (u64(i) *% step))) }

fn count_last_boards(seeds: [Int], games: Size) -> Int {
  Set.of(seeds.flat_map(seed => play(readme_level, games, seed)).map(ended => ended.gems)).size
}

test "seeds that fit in 32 bits keep the games that designers have noted" {
  (seed, casual_wins, careful_wins) = each(
    (-2_147_483_648, 10_935, 13_720),
    (-1, 10_869, 13_794),
    (0, 10_794, 13_588),
    (20_270_107, 10_841, 13_737),
    (2_147_483_647, 10_876, 13_658),
  )

  expect estimate(readme_level, 20_000, seed).wins == casual_wins
  expect estimate(readme_level, 20_000, seed, skill: 100).wins == careful_wins
}

test "seeds that don't fit in 32 bits give the same games each time" {
  (seed, casual_wins, careful_wins) = each(
    (2_147_483_648, 1098, 1376),
    (-2_147_483_649, 1100, 1345),
    (9_223_372_036_854_775_807, 1160, 1371),
  )

  expect estimate(readme_level, 2000, seed).wins == casual_wins
  expect estimate(readme_level, 2000, seed, skill: 100).wins == careful_wins
}

test "games end as in the plain version at both ends of the seeds that fit in 32 bits" {
  seed = each(-(1 << 31) - 1, -(1 << 31), (1 << 31) - 1, 1 << 31)
  expect play(small_level, 5, seed)
    == List.filled_by(5, game => plain.play(small_level, seed, game))
}

test "the highest game numbers and the most extreme seeds can be played" {
  seed = each(Int.min_value(), Int.max_value())
  expect play(small_level, 1, seed, first: 1 << 56) == [plain.play(small_level, seed, 1 << 56)]
}

test "seeds that are far apart share no games" {
  other = each(8709371129873690709, -8709371129873690707, 2507927082782345249)
  expect count_last_boards([1, other], 20_000) == 40_000
}

test "seeds that are made by adding a step again and again share no games" {
  step = each(golden_step, 4 *% golden_step, 1, 1 << 32, 1 << 59)
  expect count_last_boards(seeds_by(step), 1000) == 20_000
}

test "the most extreme seeds share no games" {
  expect count_last_boards([Int.min_value(), -1, 0, Int.max_value()], 5000) == 20_000
}

test "seeds with the same low 32 bits count as two" {
  long_seed = 4_294_967_297
  both = estimate(readme_level, 300, long_seed).combined_with(estimate(readme_level, 200, 1))
  all = both.combined_with(estimate(readme_level, 500, long_seed))
  expect "{all}" == "won 374 of 700 (53.43% ± 3.78%), in 11.6 moves on average"
  expect all.reshuffles == 857
}
