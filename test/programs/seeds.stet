// Checks that the interval of many combined seeds holds the true rate about as often as it says.
import matchthree { Estimate }
import ../support/levels { readme_level }

// This is the level's win rate in 200 million games.
const true_rate = 0.5412

// Programs often make seeds by adding this again and again.
const step: u64 = 0x9E37_79B9_7F4A_7C15

fn main() {
  var held = 0
  for base in 1..=1000 {
    interval = of_twenty_seeds(base).interval()
    if interval.low <= true_rate <= interval.high { held += 1 }
  }

  Console.print("the interval held the true rate for {held} of 1000 bases")
  if held < 920 { panic("a 95% interval should hold it for at least 920") }
}

fn of_twenty_seeds(base: Int) -> Estimate {
  var all = matchthree.estimate(readme_level, 1000, base)
  for i in 1..20 {
    seed = Int.wrap(u64(base) +% (u64(i) *% step))
    all = all.combined_with(matchthree.estimate(readme_level, 1000, seed))
  }

  all
}
