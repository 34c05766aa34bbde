// A user's program that combines estimates and plays single games. test/release.sh releases it.
// It stands alone, since it's copied into a project of its own, and can import only the package.
import matchthree { Level }

const readme_level = Level {
  shape: "#....#\n......\n.j##j.\n......\n......",
  colors: [:red, :yellow, :green, :blue, :purple],
  move_limit: 15,
  goals: [:collect(:red, 10), :clear_jelly],
}

fn main() {
  first = matchthree.estimate(readme_level, games: 20_000, seed: 1, skill: 50)
  second = matchthree.estimate(readme_level, games: 20_000, seed: 2, skill: 50)
  Console.print("{first.combined_with(second)}")

  outcomes = matchthree.play(readme_level, count: 10, seed: 3)
  Console.print("{outcomes.count(ended => ended.is_won)} wins in {outcomes.size} games")
}
