// Compares the package with the plain version at full size, and prints how long each took.
import matchthree { Color, Estimate, Goal, Level, Outcome, Skill }
import parallel
import ../support/estimates { counts_of, expected_counts }
import ../support/levels { random_level, readme_level }
import ../support/plain

// A strip that's often dealt again, a single column, and holes that need each size of shift.
const odd_shapes: List<Text> = [
  "....",
  ".\n".repeat(8),
  "........\n#####...\n####....\n###.....\n##....#.\n#.......\n#....#..\n........",
]

fn main() {
  start = Clock.monotonic()
  estimate = matchthree.estimate(readme_level, 20_000, 1)
  took = Clock.monotonic() - start
  Console.print("{estimate}, in {took}")
  if took > 5s { panic("twenty thousand games should take seconds at most") }

  plain_start = Clock.monotonic()
  expected = compare(readme_level, 20_000, 1, skill: 0)
  Console.print("the plain version took {Clock.monotonic() - plain_start}")
  check_counts(estimate, expected)

  // With this many games, there are nearly a hundred batches.
  check_counts(
    matchthree.estimate(readme_level, 200_001, 2),
    matchthree.play(readme_level, 200_001, 2),
  )

  for colors in 3..=8 {
    for skill in [0, 40, 100] { compare_levels(colors, skill) }
    check_speed(colors)
  }
}

fn largest_level(colors: Int) -> Level {
  Level {
    shape: "jjjjjjjj\n".repeat(8),
    colors: copy Color.all[..colors],
    move_limit: 150,
    goals: [:clear_jelly, :clear_gems(500)],
  }
}

fn compare_levels(colors: Int, skill: Skill) {
  largest = largest_level(colors)
  _ = compare(largest, 50, 1, skill)
  for seed in 0..100 { _ = compare(random_level(seed, colors), 21, seed, skill) }

  // These have more games than the pool has places, and an estimate plays them its own way.
  for seed in 100..120 {
    compare_with_estimate(random_level(seed, colors), 700, seed, skill)
  }

  goals = largest.colors.map(color => Goal.collect(color, 2)) + [Goal.clear_gems(25)]
  var odd = Level { ..largest, move_limit: 10, goals }
  for shape in odd_shapes {
    odd.shape = shape
    compare_with_estimate(odd, 700, 1, skill)
  }
}

// This is the most work that 30 moves can take: each is aimed at every goal, and none is spared by
// a win. The best of three runs is judged, since other tests share the machine.
fn check_speed(colors: Int) {
  largest = largest_level(colors)
  goals = largest.colors.map(color => Goal.collect(color, 1_000_000)) + largest.goals
  level = Level { ..largest, move_limit: 30, goals }
  var best = 1h
  for _ in 0..3 {
    start = Clock.monotonic()
    _ = matchthree.estimate(level, 20_000, 1, skill: 100)
    best = min(best, Clock.monotonic() - start)
  }

  Console.print("aiming with {colors} colors took {best}")
  if best > 1s {
    panic("twenty thousand aimed games should take well under a second")
  }
}

// Returns the games' outcomes, or panics if the two versions disagree on one.
fn compare(level: Level, games: Size, seed: Int, skill: Skill) -> List<Outcome> {
  expected = parallel.filled_by(games, game => plain.play(level, seed, game, skill))
  outcomes = matchthree.play(level, games, seed, skill: skill)
  for game in 0..games {
    if outcomes[game] != expected[game] {
      panic("game {game} of seed {seed} at skill {skill} differs on {level}")
    }
  }

  expected
}

fn compare_with_estimate(level: Level, games: Size, seed: Int, skill: Skill) {
  check_counts(matchthree.estimate(level, games, seed, skill), compare(level, games, seed, skill))
}

fn check_counts(estimate: Estimate, outcomes: [Outcome]) {
  if counts_of(estimate) != expected_counts(outcomes) {
    panic("the games are miscounted: {estimate}")
  }
}
