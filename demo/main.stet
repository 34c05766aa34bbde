// A program that uses the package. It asks whether each of three levels is harder than the one
// before.
import matchthree { Estimate, Level }

const games = 20_000

const meadow = Level {
  shape: """
    ......
    ......
    ......
    ......
    ......
    ......
    """,
  colors: [:red, :yellow, :green, :blue, :purple],
  move_limit: 20,
  goals: [:collect(:red, 15)],
}

const pond = Level {
  ..meadow,
  shape: """
    #......#
    ........
    ..jjjj..
    ...##...
    ...##...
    ..jjjj..
    ........
    #......#
    """,
  move_limit: 25,
  goals: [:clear_jelly],
}

const orchard = Level {
  ..meadow,
  shape: "........\n".repeat(8),
  colors: [:red, :orange, :yellow, :green, :blue, :purple],
  move_limit: 25,
  goals: [:collect(:red, 18), :collect(:green, 18)],
}

fn main() {
  var previous: Estimate? = none
  for (name, level) in [("Meadow", meadow), ("Pond", pond), ("Orchard", orchard)] {
    estimate = matchthree.estimate(level, games, seed: 1)
    Console.print("{name}: {estimate}")
    if previous is some(before) { Console.print("  {verdict(estimate, before)}") }
    previous = estimate
  }
}

fn verdict(estimate: Estimate, before: Estimate) -> Str {
  match estimate.compared_with(before) {
    :harder => "harder than the one before"
    :easier => "easier than the one before"
    :too_close_to_call => "too close to the one before to tell"
  }
}
