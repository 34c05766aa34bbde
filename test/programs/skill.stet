// Calls `estimate` or `play` at a skill that's only known at run time, and doesn't check it first.
import matchthree { Level }

const level = Level {
  shape: "....",
  colors: [:red, :green, :blue],
  move_limit: 1,
  goals: [:clear_gems(3)],
}

fn main() {
  [call, number] = Env.args() else panic("give a call and a skill")
  skill = number.to_int() else panic("give a whole number")
  games = if call == "play" {
    matchthree.play(level, 5, 1, skill: skill).size
  } else {
    matchthree.estimate(level, 5, 1, skill).games
  }

  Console.print("played {games}")
}
