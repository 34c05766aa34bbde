// Compares the package with the plain version at full size, and prints how long each took.
import matchthree { Color, Level, Outcome }
import parallel
import ./levels { random_level }
import ./plain

const small = Level {
  shape: "#....#\n......\n.j##j.\n......\n......",
  colors: [:red, :yellow, :green, :blue, :purple],
  move_limit: 15,
  goals: [:collect(:red, 10), :clear_jelly],
}

fn main() {
  start = Clock.monotonic()
  estimate = matchthree.estimate(small, 20_000, 1)
  took = Clock.monotonic() - start
  Console.print("{estimate}, in {took}")
  if took > 5s { panic("twenty thousand games should take seconds at most") }

  plain_start = Clock.monotonic()
  expected = compare(small, 20_000, 1)
  Console.print("the plain version took {Clock.monotonic() - plain_start}")
  if estimate.wins != expected.count(outcome => outcome.is_won) { panic("the wins are miscounted") }

  for colors in 3..=8 {
    // The largest board, for a long game.
    largest = Level {
      shape: "jjjjjjjj\n".repeat(8),
      colors: copy Color.all[..colors],
      move_limit: 150,
      goals: [:clear_jelly, :clear_gems(500)],
    }

    _ = compare(largest, 50, 1)
    for seed in 0..100 { _ = compare(random_level(seed, colors), 21, seed) }
  }
}

// Returns the games' outcomes, or panics if the two versions disagree on one.
fn compare(level: Level, games: Size, seed: Int) -> List<Outcome> {
  expected = parallel.filled_by(games, game => plain.play(level, seed, game))
  outcomes = matchthree.play(level, games, seed)
  for game in 0..games {
    if outcomes[game] != expected[game] { panic("game {game} of seed {seed} differs on {level}") }
  }

  expected
}
