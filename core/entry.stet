// All that a pool holds of one game, as a value of its own, for claims. Nothing here is built.
import ./cells { Cells }
import ./dice { Dice }
import ./game { Game }
import ./rules { Rules, TargetKind }

// `wanted` is what each of the level's targets still asks for.
pub spec data Entry<n> { game: Game<n>, wanted: List<u64> }

pub spec fn Entry.new<n>(rules: Rules, dice: Dice) -> Entry<n> {
  Entry { game: Game<n>.new(rules, dice), wanted: rules.targets.map(target => target.wanted) }
}

pub spec fn Entry.has_met_goals<n>(self) -> Bool {
  opaque

  every i in 0..@wanted.size { @wanted[i] == 0 }
}

// Says whether the game has settled and can't move, since it's over or has no legal swap.
pub spec fn Entry.is_stalled<n>(self, rules: Rules) -> Bool {
  opaque

  @game.is_settled()
    and (@game.is_over(rules, @has_met_goals()) or not @game.board.layout().has_a_legal_swap())
}

pub spec fn Entry.after_move<n>(self, rules: Rules) -> Entry<n> {
  Entry { game: @game.after_move(rules, @has_met_goals()), wanted: @wanted }
}

// Returns the game after a step of its cascade, which counts the gems that it clears.
pub spec fn Entry.after_fall<n>(self, rules: Rules) -> Entry<n> {
  opaque

  Entry { game: @game.after_fall(rules), wanted: @wanted_after_fall(rules) }
}

pub spec fn Entry.wanted_after_fall<n>(self, rules: Rules) -> [u64] {
  opaque

  claim result.size == min(@wanted.size, rules.targets.size)
  claim every i in 0..result.size {
    result[i] == still_wanted(rules.targets[i].kind, @wanted[i], @game)
  }

  range_list(0, min(@wanted.size, rules.targets.size))
    .map(i => still_wanted(rules.targets[i].kind, @wanted[i], @game))
}

// Returns what a target asks for, once the game has cleared the gems that it's about to.
pub spec fn still_wanted<n>(kind: TargetKind, wanted: u64, game: Game<n>) -> u64 {
  opaque

  match kind {
    :jelly => wanted & ~game.scored()
    :any_gems => less(wanted, game.scored())
    :gems_of(color) => if color < n {
      less(wanted, game.scored() & game.board.gems[color])
    } else {
      wanted
    }
  }
}

spec fn less(wanted: u64, gems: Cells) -> u64 { u64(max(wanted - gems.count_ones(), 0)) }
