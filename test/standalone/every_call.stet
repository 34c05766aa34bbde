// A user's program that makes each of the package's calls. test/release.sh releases it.
// It stands alone, since it's copied into a project of its own, and can import only the package.
import matchthree { Color, Estimate, Level, Skill }

const level = Level {
  shape: ".....\n.j#j.\n.....\n#...#",
  colors: [:red, :yellow, :green, :blue],
  move_limit: 6,
  goals: [:collect(:red, 4), :clear_gems(12), :clear_jelly],
}

fn main() {
  for colors in 3..=8 {
    colorful = Level { ..copy level, colors: copy Color.all[..colors] }
    for ended in matchthree.play(colorful, count: 2, seed: -1, first: 7, skill: 100) {
      Console.print("{ended.is_won} {ended.moves} {ended.reshuffles} {ended.gems[..colors]}")
    }
  }

  skill = Skill.of(40) else panic("40 is a skill")
  first = matchthree.estimate(level, games: 1000, seed: 1, skill: skill)
  second = matchthree.estimate(level, games: 500, seed: Int.max_value(), skill: skill)
  describe(first.combined_with(second))
  Console.print("{first.compared_with(second).name}, {first == second}")

  casual = matchthree.estimate(level, games: 10, seed: 1)
  _ = first.combined_with(casual) catch e { Console.print("{e}") }
  _ = matchthree.play(Level { ..level, move_limit: 0 }, 1, 1) catch e { Console.print("{e}") }
}

fn describe(report: Estimate) {
  Console.print("{report}")
  Console.print("{report.games} {report.wins} {report.reshuffles} {report.skill}")
  Console.print("{report.win_rate()} {report.margin_of_error()}")
  Console.print("{report.interval().low} {report.interval().high} {report.wins_by_moves}")
  Console.print("{report.mean_moves() else 0.0} {report.median_moves() else 0}")
}
