// How a player who aims changes an estimate.
import matchthree { Estimate, Level, Skill, estimate, play }
import ./support/estimates { counts_of, expected_counts, report_on }
import ./support/levels { drawn_level, one_move_for }

const open_board = Level {
  shape: "........\n".repeat(8),
  colors: [:red, :orange, :yellow, :green, :blue],
  move_limit: 20,
  goals: [:collect(:red, 30)],
}

const jelly_and_red =
  drawn_level("jjjjj/jjjjj/jj#jj/jjjjj/jjjjj", [:clear_jelly, :collect(:red, 15)], move_limit: 15)

// Says whether the rate is within 1.5 points of this true chance.
fn is_near(report: Estimate, percent: F64) -> Bool {
  (100.0 * report.win_rate() - percent).abs() <= 1.5
}

test "a skill is from 0 to 100" {
  expect Skill.of(-1) is none and Skill.of(101) is none
  expect Skill.of(0) == 0 and Skill.of(100) == 100
}

test "skill counts from the first move" {
  level = one_move_for(5)
  expect report_on(level, skill: 0).wins == 9775
  expect is_near(report_on(level, skill: 25), 54.6) and is_near(report_on(level, skill: 100), 72.2)
}

test "two levels can change places when the player aims" {
  set_time_limit(120s)
  (red, gems) = (open_board, Level { ..open_board, goals: [:clear_gems(146)] })
  (casual_red, casual_gems) = (report_on(red, skill: 0), report_on(gems, skill: 0))
  expect casual_red.wins == 5257 and casual_gems.wins == 3770
  expect estimate(red, 20_000, 1) == casual_red
  expect casual_gems.compared_with(casual_red) == :harder

  expect is_near(report_on(red, skill: 50), 42.0) and is_near(report_on(gems, skill: 50), 47.0)

  (careful_red, careful_gems) = (report_on(red, skill: 100), report_on(gems, skill: 100))
  expect is_near(careful_red, 48.8) and is_near(careful_gems, 66.2)
  expect careful_gems.compared_with(careful_red) == :easier
}

test "a player can aim at jelly and a color at once" {
  expect report_on(jelly_and_red, skill: 0).wins == 3508
  expect is_near(report_on(jelly_and_red, skill: 50), 41.7)
    and is_near(report_on(jelly_and_red, skill: 100), 60.6)
}

test "with skill too, an estimate counts the games that `play` gives, however they're grouped" {
  outcomes = play(jelly_and_red, 20_000, 1, skill: 50)
  expect play(jelly_and_red, 7, 1, first: 1000, skill: 50) == outcomes[1000..1007]
  expect counts_of(report_on(jelly_and_red, skill: 50)) == expected_counts(outcomes)
}

test "an estimate gives its skill, and shows it if it's above 0" {
  (certain, hopeless) =
    (report_on(one_move_for(3), skill: 60), report_on(one_move_for(5000), skill: 60))
  expect "{certain}" == "won 20000 of 20000 (100.00% ± 0.03%) at skill 60, in 1.0 moves on average"
  expect "{hopeless}" == "won 0 of 20000 (0.00% ± 0.03%) at skill 60"
  expect certain.skill == 60 and hopeless.skill == 60
  expect "{report_on(one_move_for(5000), skill: 0)}" == "won 0 of 20000 (0.00% ± 0.03%)"
  expect "{report_on(one_move_for(5000), skill: 1)}" == "won 0 of 20000 (0.00% ± 0.03%) at skill 1"
}
