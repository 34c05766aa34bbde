// All that a pool holds of one game, as a value of its own, for claims. Nothing here is built.
part proofs/entry

import ./aim { Search }
import ./board
import ./cells { Cells }
import ./dice { Dice }
import ./game { Game, is_picked }
import ./layout { Swap }
import ./rules { Rules, TargetKind }
import ./swaps { Swaps }

// `wanted` is what each of the level's targets still asks for.
pub spec data Entry<n> { game: Game<n>, wanted: List<u64> }

pub spec fn Entry.new<n>(rules: Rules, dice: Dice) -> Entry<n> {
  Entry { game: Game<n>.new(rules, dice), wanted: rules.targets.map(target => target.wanted) }
}

pub spec fn Entry.has_met_goals<n>(self) -> Bool {
  opaque

  every i in 0..@wanted.size { @wanted[i] == 0 }
}

// Says whether the game has settled and can't move, since it's over or has no legal swap.
pub spec fn Entry.is_stalled<n>(self, rules: Rules) -> Bool {
  opaque

  @game.is_settled()
    and (@game.is_over(rules, @has_met_goals()) or not @game.board.layout().has_a_legal_swap())
}

pub spec fn Entry.after_move<n>(self, rules: Rules) -> Entry<n> {
  Entry {
    game: @rolled(rules).0.after_move(@options(rules), rules, @has_met_goals()),
    wanted: @wanted,
  }
}

// Returns the game once it has rolled to aim, and whether it does.
pub spec fn Entry.rolled<n>(self, rules: Rules) -> (Game<n>, Bool) {
  @game.rolled_to_aim(@game.legal_swaps(rules), rules, @has_met_goals())
}

// Returns the swaps that the next move is picked from.
pub spec fn Entry.options<n>(self, rules: Rules) -> Swaps {
  Search.new(@game.legal_swaps(rules), @rolled(rules).1).finished(self, rules).best
}

// Says whether the swap is legal, and no legal swap is worth more.
pub spec fn Entry.is_best<n>(self, swap: Swap, rules: Rules) -> Bool {
  @game.board.layout().is_legal(swap) and every other: Swap {
    if @game.board.layout().is_legal(other) {
      @worth(other.pair(), rules) <= @worth(swap.pair(), rules)
    }
  }
}

// Returns what swapping these two cells is worth, over all the targets.
pub spec fn Entry.worth<n>(self, pair: Cells, rules: Rules) -> u64 {
  opaque

  u64(@worth_to_first(rules.targets.size, @game.swapped(pair, rules), rules))
}

pub spec fn Entry.worth_to_first<n>(self, count: Int, after: Game<n>, rules: Rules) -> Int {
  claim 0 <= result <= 64 * max(count, 0)

  if count <= 0 or count > min(@wanted.size, rules.targets.size) { return 0 }
  @worth_to_first(count - 1, after, rules)
    + gain(rules.targets[count - 1].kind, @wanted[count - 1], after)
}

// Returns what the runs of a game that has just swapped are worth to a target.
pub spec fn gain<n>(kind: TargetKind, wanted: u64, after: Game<n>) -> Int {
  opaque

  claim 0 <= result <= 64

  runs = after.unsettled
  match kind {
    :jelly => (runs & wanted).count_ones()
    :any_gems => min(runs.count_ones(), Int(wanted))
    :gems_of(color) => if color < n {
      min((runs & after.board.gems[color]).count_ones(), Int(wanted))
    } else {
      0
    }
  }
}

// Returns the game after a step of its cascade, which counts the gems that it clears.
pub spec fn Entry.after_fall<n>(self, rules: Rules) -> Entry<n> {
  opaque

  Entry { game: @game.after_fall(rules), wanted: @wanted_after_fall(rules) }
}

pub spec fn Entry.wanted_after_fall<n>(self, rules: Rules) -> [u64] {
  opaque

  claim result.size == min(@wanted.size, rules.targets.size)
  claim every i in 0..result.size {
    result[i] == still_wanted(rules.targets[i].kind, @wanted[i], @game)
  }

  range_list(0, min(@wanted.size, rules.targets.size))
    .map(i => still_wanted(rules.targets[i].kind, @wanted[i], @game))
}

// Returns what a target asks for, once the game has cleared the gems that it's about to.
pub spec fn still_wanted<n>(kind: TargetKind, wanted: u64, game: Game<n>) -> u64 {
  opaque

  match kind {
    :jelly => wanted & ~game.scored()
    :any_gems => less(wanted, game.scored())
    :gems_of(color) => if color < n {
      less(wanted, game.scored() & game.board.gems[color])
    } else {
      wanted
    }
  }
}

spec fn less(wanted: u64, gems: Cells) -> u64 { u64(max(wanted - gems.count_ones(), 0)) }

// Returns how many gems or cells fewer a target asks for.
spec fn taken(kind: TargetKind, wanted: u64, left: u64) -> Int {
  if kind is :jelly { (wanted & ~left).count_ones() } else { Int(wanted) - Int(left) }
}

// The dice decide whether a move is aimed. If it is, its options are all the legal swaps of the
// greatest worth, and otherwise all the legal swaps. With no skill, the dice aren't touched.
pub proof fn the_options_are_right<n>(entry: Entry<n>, rules: Rules) {
  require entry.game.is_sound(rules), entry.game.is_turn(rules, entry.has_met_goals())

  spec before = entry.game.board.layout()
  spec (rolled, aims) = (entry.rolled(rules).0, entry.rolled(rules).1)
  spec options = entry.options(rules)
  claim aims == (before.has_a_legal_swap() and entry.game.dice.picked(100) < rules.skill)
  claim every swap: Swap {
    options.has(swap) == if aims { entry.is_best(swap, rules) } else { before.is_legal(swap) }
  }

  claim (options.count() != 0) == before.has_a_legal_swap()
  claim if rules.skill == 0 or not before.has_a_legal_swap() { rolled == entry.game }

  // A legal swap's worth comes from the board that it makes, and just the runs on that board.
  claim every swap: Swap {
    tried = entry.game.swapped(swap.pair(), rules)
    if before.is_legal(swap) {
      tried.board.layout() == before.swapped(swap)
        and before.swapped(swap).has_runs_at(tried.unsettled)
    }
  } by {
    if before.is_legal(swap) { a_try_marks_its_runs(entry.game, swap, rules) }
  }

  legal = entry.game.legal_swaps(rules)
  game.settled_means_at_rest(entry.game, rules)
  swaps.counting_finds_any(legal, before)
  swaps.empty_means_no_swap(legal)
  swaps.empty_means_no_swap(options)
  if aims {
    aim.a_search_finds_the_best(legal, entry, rules)
  } else {
    prove options == legal
    unfold legal.are_legal_on(before)
  }
}

// A game moves exactly if it has settled, isn't over and has a legal swap. Its move is one of
// those, and is the one of its options that its dice pick.
pub proof fn a_move_is_sound<n>(entry: Entry<n>, rules: Rules) {
  require entry.game.is_sound(rules)

  spec before = entry.game.board.layout()
  spec after = entry.after_move(rules).game
  spec (rolled, aims) = (entry.rolled(rules).0, entry.rolled(rules).1)
  spec is_turn = entry.game.is_settled() and not entry.game.is_over(rules, entry.has_met_goals())
  claim after.is_sound(rules)
  claim if is_turn and before.has_a_legal_swap() {
    after.moves() == entry.game.moves() + 1
      and not after.is_settled()
      and not after.is_dealing()
      and any swap: Swap {
        before.is_legal(swap)
          and after.board.layout() == before.swapped(swap)
          and is_picked(swap, entry.options(rules), rolled.dice)
          and if aims { entry.is_best(swap, rules) }
      }
  } else {
    after == entry.game
  }

  // A player aims at nothing that won't count: what a move's runs are worth to a target is what
  // clearing them takes off it.
  claim every kind: TargetKind {
    every wanted: u64 {
      if is_turn and before.has_a_legal_swap() {
        gain(kind, wanted, after) == taken(kind, wanted, still_wanted(kind, wanted, after))
      }
    }
  } by {
    if is_turn and before.has_a_legal_swap() { gains_are_scored(after, kind, wanted) }
  }

  if is_turn { the_options_are_right(entry, rules) }
  game.a_pick_is_sound(rolled, entry.options(rules), rules, entry.has_met_goals())
}
