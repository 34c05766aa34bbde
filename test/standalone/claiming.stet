// A user's program whose claims rest on the package's. slow/release.sh releases it.
// It stands alone, since it's copied into a project of its own, and can import only the package.
import matchthree { Estimate, GameCount, Level, Outcome, Skill }

const readme_level = Level {
  shape: "#....#\n......\n.j##j.\n......\n......",
  colors: [:red, :yellow, :green, :blue, :purple],
  move_limit: 15,
  goals: [:collect(:red, 10), :clear_jelly],
}

fn main() {
  Console.print("{of_two_seeds(20_000, skill: 50)}")
  Console.print("{first_games(10).count(ended => ended.is_won)} wins in 10 games")
}

fn of_two_seeds(games: GameCount, skill: Skill) -> Estimate {
  claim if succeeds { result.skill == skill }

  of_seed(games, 1, skill).combined_with(of_seed(games, 2, skill))
}

fn of_seed(games: GameCount, seed: Int, skill: Skill) -> Estimate {
  claim if succeeds { result.games == games }

  matchthree.estimate(readme_level, games, seed, skill)
}

fn first_games(count: Size) -> List<Outcome> {
  claim if succeeds { result.size == count }

  matchthree.play(readme_level, count, seed: 3)
}
