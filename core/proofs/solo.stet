part of solo

// What each step's claims assume is true from the deal on.
proof fn games_stay_sound<n>(rules: Rules, dice: Dice, steps: Int) {
  claim played<n>(rules, dice, steps).entry.game.is_sound(rules)

  if steps > 0 {
    games_stay_sound<n>(rules, dice, steps - 1)
    a_step_is_sound(played<n>(rules, dice, steps - 1), rules)
  }
}

proof fn a_step_is_sound<n>(solo: Solo<n>, rules: Rules) {
  require solo.entry.game.is_sound(rules)
  claim solo.next(rules).entry.game.is_sound(rules)

  game.a_fall_is_sound(solo.entry.game, rules)
  entry.a_move_is_sound(solo.entry, rules)
  unfold solo.next(rules)
}

proof fn an_end_is_final<n>(rules: Rules, dice: Dice, steps: Int, more_steps: Int) {
  require played<n>(rules, dice, steps).is_over(rules), steps <= more_steps
  claim played<n>(rules, dice, more_steps) == played<n>(rules, dice, steps)
  decreases more_steps - steps

  if steps < more_steps { an_end_is_final<n>(rules, dice, steps, more_steps - 1) }
}

proof fn outcomes_agree<n>(rules: Rules, dice: Dice, a: Outcome, b: Outcome) {
  require ends_with<n>(rules, dice, a), ends_with<n>(rules, dice, b)
  claim a == b

  prove every first: Steps {
    every second: Steps {
      if played<n>(rules, dice, first.count).is_over(rules)
          and played<n>(rules, dice, second.count).is_over(rules) {
        played<n>(rules, dice, first.count) == played<n>(rules, dice, second.count)
      }
    }
  } by {
    an_end_is_final<n>(rules, dice, min(first.count, second.count), max(first.count, second.count))
  }
}

proof fn ends_fairly<n>(rules: Rules, dice: Dice, outcome: Outcome) {
  require ends_with<n>(rules, dice, outcome)
  claim is_fair(outcome, rules)

  prove every steps: Steps {
    if played<n>(rules, dice, steps.count).is_over(rules)
        and played<n>(rules, dice, steps.count).has_outcome(outcome) {
      is_fair(outcome, rules)
    }
  } by {
    games_stay_sound<n>(rules, dice, steps.count)
    a_sound_end_is_fair(played<n>(rules, dice, steps.count), rules, outcome)
  }
}

proof fn a_sound_end_is_fair<n>(solo: Solo<n>, rules: Rules, outcome: Outcome) {
  require solo.entry.game.is_sound(rules), solo.is_over(rules), solo.has_outcome(outcome)
  claim is_fair(outcome, rules)

  game.settled_means_at_rest(solo.entry.game, rules)
  last = Board<max_colors> { gems: outcome.gems }
  prove last.has_no_overlap()
}

// These lemmas let a caller show, a step at a time, that it plays a game as it would go alone.
pub proof fn a_game_starts<n>(rules: Rules, dice: Dice) {
  claim Solo<n>.new(rules, dice).is_reached(rules, dice)

  prove played<n>(rules, dice, Steps { count: 0 }.count) == Solo<n>.new(rules, dice)
}

proof fn a_game_goes_on<n>(solo: Solo<n>, rules: Rules, dice: Dice) {
  require solo.is_reached(rules, dice)
  claim solo.entry.game.is_sound(rules) and solo.next(rules).is_reached(rules, dice)

  prove every steps: Steps {
    if played<n>(rules, dice, steps.count) == solo {
      solo.entry.game.is_sound(rules) and solo.next(rules).is_reached(rules, dice)
    }
  } by {
    games_stay_sound<n>(rules, dice, steps.count)
    is_reached_in(solo.next(rules), rules, dice, Steps { count: max(steps.count, 0) + 1 })
  }
}

proof fn is_reached_in<n>(solo: Solo<n>, rules: Rules, dice: Dice, steps: Steps) {
  require played<n>(rules, dice, steps.count) == solo
  claim solo.is_reached(rules, dice)
}

pub proof fn a_game_falls<n>(solo: Solo<n>, rules: Rules, dice: Dice) {
  require solo.is_reached(rules, dice), not solo.entry.game.is_settled()
  claim solo.after_fall(rules).is_reached(rules, dice)

  a_game_goes_on(solo, rules, dice)
}

pub proof fn a_game_moves<n>(solo: Solo<n>, rules: Rules, dice: Dice) {
  require solo.is_reached(rules, dice)

  spec after = solo.after_move(rules)
  claim after.is_reached(rules, dice)
  claim if after.entry.game.is_settled() { after.entry.is_stalled(rules) }

  a_game_goes_on(solo, rules, dice)
  entry.a_move_is_sound(solo.entry, rules)
}

pub proof fn a_game_is_dealt<n>(solo: Solo<n>, rules: Rules, dice: Dice) {
  require solo.is_reached(rules, dice), solo.entry.is_stalled(rules), not solo.is_over(rules)
  claim solo.dealt_again(rules).is_reached(rules, dice)

  a_game_goes_on(solo, rules, dice)
}

pub proof fn a_game_ends<n>(solo: Solo<n>, rules: Rules, dice: Dice, outcome: Outcome) {
  require rules.color_count == n,
    solo.is_reached(rules, dice),
    solo.is_over(rules),
    solo.has_outcome(outcome)
  claim ends_as(rules, dice, outcome)
}
