// One game played alone, from its deal to its end, for claims. Nothing here is built.
part proofs/solo

import ./board { Board }
import ./colors { max_colors }
import ./dice { Dice }
import ./entry { Entry }
import ./game
import ./outcome { Outcome }
import ./rules { Rules }

pub spec data Solo<n> { entry: Entry<n>, reshuffles: Int }

spec data Steps { count: Int }

// Returns the dice of one of a seed's games.
pub spec fn dice_for(seed: Int, number: Int) -> Dice {
  opaque

  Dice.new(seed.clamp(Int.min_value(), Int.max_value()), number.clamp(0, Int.max_value()))
}

pub spec fn Solo.new<n>(rules: Rules, dice: Dice) -> Solo<n> {
  Solo { entry: Entry<n>.new(rules, dice), reshuffles: 0 }
}

pub spec fn Solo.is_over<n>(self, rules: Rules) -> Bool {
  @entry.game.is_over(rules, @entry.has_met_goals())
}

// Returns the game after its next step.
spec fn Solo.next<n>(self, rules: Rules) -> Solo<n> {
  opaque

  if not @entry.game.is_settled() { return @after_fall(rules) }
  if @is_over(rules) { return self }
  if @entry.game.board.layout().has_a_legal_swap() {
    @after_move(rules)
  } else {
    @dealt_again(rules)
  }
}

pub spec fn Solo.after_fall<n>(self, rules: Rules) -> Solo<n> {
  Solo { ..self, entry: @entry.after_fall(rules) }
}

pub spec fn Solo.after_move<n>(self, rules: Rules) -> Solo<n> {
  Solo { ..self, entry: @entry.after_move(rules) }
}

// A deal that has to be repeated isn't another reshuffle.
pub spec fn Solo.dealt_again<n>(self, rules: Rules) -> Solo<n> {
  Solo {
    entry: Entry { ..@entry, game: @entry.game.dealt_again(rules) },
    reshuffles: @reshuffles + Int(not @entry.game.is_dealing()),
  }
}

spec fn played<n>(rules: Rules, dice: Dice, steps: Int) -> Solo<n> {
  if steps <= 0 { Solo<n>.new(rules, dice) } else { played<n>(rules, dice, steps - 1).next(rules) }
}

// Says whether the game that starts with these dice ever comes to this.
pub spec fn Solo.is_reached<n>(self, rules: Rules, dice: Dice) -> Bool {
  opaque

  any steps: Steps { played<n>(rules, dice, steps.count) == self }
}

pub spec fn Solo.has_outcome<n>(self, outcome: Outcome) -> Bool {
  outcome.is_won == @entry.has_met_goals()
    and outcome.moves == @entry.game.moves()
    and outcome.reshuffles == @reshuffles
    and every color in 0..max_colors {
      outcome.gems[color] == if color < n { @entry.game.board.gems[color] } else { 0 }
    }
}

// Says whether the game that starts with these dice, if it's played alone, ends in this way.
pub spec fn ends_as(rules: Rules, dice: Dice, outcome: Outcome) -> Bool {
  opaque

  match rules.color_count {
    3 => ends_with<3>(rules, dice, outcome)
    4 => ends_with<4>(rules, dice, outcome)
    5 => ends_with<5>(rules, dice, outcome)
    6 => ends_with<6>(rules, dice, outcome)
    7 => ends_with<7>(rules, dice, outcome)
    else => ends_with<8>(rules, dice, outcome)
  }
}

spec fn ends_with<n>(rules: Rules, dice: Dice, outcome: Outcome) -> Bool {
  opaque

  any steps: Steps {
    played<n>(rules, dice, steps.count).is_over(rules)
      and played<n>(rules, dice, steps.count).has_outcome(outcome)
  }
}

pub proof fn a_game_has_one_outcome(rules: Rules, dice: Dice, a: Outcome, b: Outcome) {
  require ends_as(rules, dice, a), ends_as(rules, dice, b)
  claim a == b

  match rules.color_count {
    3 => outcomes_agree<3>(rules, dice, a, b)
    4 => outcomes_agree<4>(rules, dice, a, b)
    5 => outcomes_agree<5>(rules, dice, a, b)
    6 => outcomes_agree<6>(rules, dice, a, b)
    7 => outcomes_agree<7>(rules, dice, a, b)
    else => outcomes_agree<8>(rules, dice, a, b)
  }
}

// Says that the game didn't pass the move limit, wasn't lost with moves to spare, and didn't stop
// in the middle of a cascade.
pub spec fn is_fair(outcome: Outcome, rules: Rules) -> Bool {
  opaque

  outcome.moves <= rules.move_limit
    and (outcome.is_won or outcome.moves == rules.move_limit)
    and Board<max_colors> { gems: outcome.gems }.is_at_rest(rules.shape)
}

pub proof fn every_outcome_is_fair(rules: Rules, dice: Dice, outcome: Outcome) {
  require ends_as(rules, dice, outcome)
  claim is_fair(outcome, rules)

  match rules.color_count {
    3 => ends_fairly<3>(rules, dice, outcome)
    4 => ends_fairly<4>(rules, dice, outcome)
    5 => ends_fairly<5>(rules, dice, outcome)
    6 => ends_fairly<6>(rules, dice, outcome)
    7 => ends_fairly<7>(rules, dice, outcome)
    else => ends_fairly<8>(rules, dice, outcome)
  }
}
