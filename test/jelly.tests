// Which jelly is refused for being out of reach.
import matchthree { Level, LevelError, estimate, play }
import ./support/estimates { report_on }
import ./support/levels { drawn_level, jelly_level }

test "jelly that no run can reach is refused before any game is played" {
  level = Level { ..jelly_level("j###/...."), move_limit: each(20, 1_000_000_000) }
  expect estimate(level, 20_000, 1) fails :unreachable_jelly(1, 1)
  expect play(level, each(0, 20_000), 1) fails :unreachable_jelly(1, 1)
}

test "jelly that's out of reach matters only if clearing it is among the goals" {
  level = drawn_level("j###/....", [:clear_gems(10)])
  expect report_on(level).wins == 20_000

  with_jelly = Level { ..level, goals: [:clear_gems(10), :clear_jelly] }
  expect report_on(with_jelly) fails :unreachable_jelly(1, 1)
}

test "jelly that tops a column of three is played, even with too few moves to win" {
  level = jelly_level("j###/.###/....")
  expect report_on(level).wins == 19_971

  hopeless = Level { ..level, move_limit: 1, goals: [:clear_jelly, :clear_gems(5000)] }
  report = report_on(hopeless)
  expect report.wins == 0 and report.wins_by_moves.is_empty() and report.margin_of_error() > 0.0
}

test "the first jelly that's out of reach is named, in reading order" {
  expect report_on(jelly_level("j..#j/...##/...##/#####/j####")) fails :unreachable_jelly(1, 5)
  expect report_on(jelly_level("########/....#j#j/########")) fails :unreachable_jelly(2, 6)
  expect report_on(jelly_level("#######j/" + "....####/".repeat(7))) fails :unreachable_jelly(1, 8)
  expect report_on(jelly_level("####..../".repeat(7) + "j#######")) fails :unreachable_jelly(8, 1)
  expect "{LevelError.unreachable_jelly(1, 5)}"
    == "no run can ever reach the jelly at line 1, column 5"
}

test "any other fault is reported before jelly that's out of reach" {
  level = jelly_level("j###/....")
  expect report_on(Level { ..level, colors: [:red, :orange] }) fails :too_few_colors
  expect report_on(Level { ..level, colors: [:red, :orange, :red] }) fails :repeated_color(:red)
  expect report_on(Level { ..level, move_limit: 0 }) fails :no_moves
  expect report_on(Level { ..level, goals: [:clear_jelly, :clear_gems(0)] }) fails :nothing_to_clear

  expect report_on(Level {
    ..level,
    goals: [:clear_jelly, :collect(:white, 3)],
  }) fails :missing_color(:white)

  expect report_on(jelly_level("jjj")) fails :no_room_to_move
  expect "{LevelError.too_few_colors}" == "a level needs at least 3 colors"
  expect "{LevelError.missing_color(:white)}"
    == "a goal asks for white gems, which the level doesn't have"
}

test "skill doesn't bring jelly within reach" {
  expect report_on(jelly_level("j###/...."), skill: 100) fails :unreachable_jelly(1, 1)
  expect play(jelly_level("j###/...."), 1, 1, skill: 100) fails :unreachable_jelly(1, 1)
  expect "{LevelError.unreachable_jelly(1, 1)}"
    == "no run can ever reach the jelly at line 1, column 1"
}

test "a line is out of reach if nothing can be swapped in, and its gems never fall" {
  expect report_on(jelly_level("jjj#..../####..../####....")) fails :unreachable_jelly(1, 1)
  expect report_on(jelly_level("..../..../####/jjj#")) fails :unreachable_jelly(4, 1)
  expect report_on(jelly_level("jjj###/######/...#../####../####..")) fails :unreachable_jelly(1, 1)
}

test "a line is within reach if a run below drains it, or drains a line that does" {
  expect report_on(jelly_level("jjj#/####/..../....")).wins == 15_117
  expect report_on(jelly_level("j..#####/########/##...###/########/####..../####....")).wins == 568
}
