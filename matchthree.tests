import ./test/support/levels as made_up
import ./test/support/plain

type ColorCount = Int where 3 <= it <= 8
type FewGames = Int where 0 <= it <= 20

const small = Level {
  shape: ".....\n.j#j.\n.....\n#...#",
  colors: [:red, :yellow, :green, :blue],
  move_limit: 6,
  goals: [:collect(:red, 6), :clear_jelly],
}

test "every game ends as it does in the plain version" (
  seed: Int,
  colors: ColorCount,
  count: FewGames,
) {
  level = made_up.random_level(seed, colors)
  expect play(level, count, seed) == List.filled_by(count, game => plain.play(level, seed, game))
}

test "games end the same however they're grouped" (
  seed: Int,
  colors: ColorCount,
  groups: [FewGames; 4],
) {
  level = made_up.random_level(seed, colors)
  var grouped = List<Outcome>()
  for count in groups {
    grouped.append(play(level, count, seed, first: grouped.size))
  }

  expect grouped == play(level, grouped.size, seed)
}

test "the highest game numbers and the most extreme seeds can be played" {
  seed = each(Int.min_value(), Int.max_value())
  expect play(small, 1, seed, first: 1 << 56) == [plain.play(small, seed, 1 << 56)]
}

test "another seed gives other games" {
  expect not play(small, 20, 1).any(ended => play(small, 20, 2).has(ended))
}

test "a bad level is refused, even for no games" {
  expect play(Level { ..small, move_limit: 0 }, 0, 1) fails :no_moves
}
