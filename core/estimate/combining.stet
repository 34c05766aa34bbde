// Combines two estimates into one of all their games.
part of estimate

pub type CombineError = levels_differ | skills_differ

CombineError is Shown {
  fn text(self) -> Text {
    match self {
      :levels_differ => "the estimates can't be combined, since their levels differ"
      :skills_differ => "the estimates can't be combined, since their skills differ"
    }
  }
}

// Returns one estimate of the games that the two were made from, and plays none. A game that's in
// both counts once, so only another seed, or more games of a seed, tells anything new.
pub fn Estimate.combined_with(self, other: Estimate) -> Estimate fails CombineError {
  claim Series.play never called
  claim (fails :levels_differ) == (@level != other.level)
  claim (fails :skills_differ) == (@level == other.level and @skill != other.skill)
  claim if succeeds { result.level == @level and result.skill == @skill }

  claim if succeeds {
    every seed: Int {
      result.games_of(seed) == max(@games_of(seed), other.games_of(seed))
    }
  }

  claim if succeeds {
    every seed, tally in result.tallies {
      @tallies.get(seed) == tally or other.tallies.get(seed) == tally
    }
  }

  if @level != other.level { fail :levels_differ }
  if @skill != other.skill { fail :skills_differ }
  of_tallies(@level, @skill, union(@tallies, other.tallies))
}

// Every tally starts from its seed's first game, so the larger of two has all of the other's games.
fn union(a: Map<Int, Tally>, b: Map<Int, Tally>) -> Map<Int, Tally> {
  claim every seed: Int {
    games_in(result, seed) == max(games_in(a, seed), games_in(b, seed))
  }

  claim every seed, tally in result { a.get(seed) == tally or b.get(seed) == tally }

  var tallies = copy a
  for seed, tally in b {
    if tally.games > (tallies.get(seed)?.games else 0) { tallies[seed] = tally }
  }

  tallies
}
