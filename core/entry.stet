// All that a pool holds of one game, as a value of its own, for claims. Nothing here is built.
import ./dice { Dice }
import ./game { Game }
import ./rules { Rules }

// `wanted` is what each of the level's targets still asks for.
pub spec data Entry<n> { game: Game<n>, wanted: List<u64> }

pub spec fn Entry.new<n>(rules: Rules, dice: Dice) -> Entry<n> {
  Entry { game: Game<n>.new(rules, dice), wanted: rules.targets.map(target => target.wanted) }
}

pub spec fn Entry.has_met_goals<n>(self) -> Bool {
  opaque

  every i in 0..@wanted.size { @wanted[i] == 0 }
}
