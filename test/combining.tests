// How estimates are combined, and when they can't be.
import matchthree { CombineError, Estimate, Goal, Level, Skill, estimate, play }
import ./support/estimates { FewGames, counts_of, expected_counts }
import ./support/levels { ColorCount, one_move_for, random_level, readme_level }

type FewSeeds = Int where -2 <= it <= 2

const eleven_red = Level { ..readme_level, goals: [:collect(:red, 11), :clear_jelly] }

// Combines an estimate of each seed and count. One game of seed 0 starts it off.
fn combine_all(level: Level, skill: Skill, runs: [(FewSeeds, FewGames)]) -> Estimate {
  var all = estimate(level, 1, 0, skill)
  for (seed, count) in runs {
    all = all.combined_with(estimate(level, count + 1, seed, skill))
  }

  all
}

test "two estimates combine into one of all their games, and stay as they were" {
  (first, second) = (estimate(readme_level, 20_000, 1), estimate(readme_level, 20_000, 2))
  both = first.combined_with(second)
  expect "{both}" == "won 21582 of 40000 (53.96% ± 0.50%), in 11.5 moves on average"
  expect both.reshuffles == 48_600 and both.median_moves() == 12
  expect "{first}" == "won 10865 of 20000 (54.33% ± 0.70%), in 11.5 moves on average"
  expect second.wins == 10_717 and second.games == 20_000
}

test "estimates of different sizes combine either way round" {
  (ten, twenty) = (estimate(readme_level, 10, 3), estimate(readme_level, 20, 4))
  expect ten.wins == 5 and twenty.wins == 13
  for both in [ten.combined_with(twenty), twenty.combined_with(ten)] {
    expect "{both}" == "won 18 of 30 (60.00% ± 19.25%), in 11.9 moves on average"
    expect both.wins_by_moves == [0, 0, 0, 0, 0, 0, 0, 1, 0, 1, 1, 5, 2, 4, 2, 2]
    expect both.reshuffles == 38 and both.median_moves() == 12
  }
}

test "a combined estimate keeps its skill, and can be combined again" {
  parts = [1, 2, 3].map(seed => estimate(readme_level, 1000 * seed, seed, skill: 50))
  for (a, b, c) in [(0, 1, 2), (0, 2, 1), (1, 2, 0)] {
    all = parts[a].combined_with(parts[b]).combined_with(parts[c])
    expect "{all}" == "won 3812 of 6000 (63.53% ± 1.24%) at skill 50, in 11.1 moves on average"
    expect all.skill == 50
  }
}

test "estimates with no wins combine into one with none" {
  first = estimate(one_move_for(5000), 100, 1)
  both = first.combined_with(estimate(one_move_for(5000), 100, 2))
  expect "{first}" == "won 0 of 100 (0.00% ± 4.62%)" and "{both}" == "won 0 of 200 (0.00% ± 2.35%)"
  expect both.wins_by_moves.is_empty() and both.mean_moves() is none and both.median_moves() is none
}

test "combining can settle what was too close to call" {
  easier = [1, 2].map(seed => estimate(readme_level, 3000, seed))
  harder = [1, 2].map(seed => estimate(eleven_red, 3000, seed))
  expect harder.map(report => report.wins) == [1583, 1510]
  expect easier.map(report => report.wins) == [1643, 1569]
  for i in 0..2 {
    expect harder[i].compared_with(easier[i]) == :too_close_to_call
  }

  (all_harder, all_easier) =
    (harder[0].combined_with(harder[1]), easier[0].combined_with(easier[1]))
  expect all_harder.wins == 3093 and all_easier.wins == 3212
  expect all_harder.games == 6000 and all_easier.games == 6000
  expect all_harder.compared_with(all_easier) == :harder
}

test "games that are in both estimates count once, so they don't shrink the margin" {
  (quick, longer) = (estimate(readme_level, 100, 1), estimate(readme_level, 300, 1))
  expect quick.combined_with(quick) == quick
  expect quick.combined_with(longer) == longer and longer.combined_with(quick) == longer

  other = estimate(readme_level, 200, 2)
  expect quick.combined_with(other).combined_with(longer) == longer.combined_with(other)
}

test "however estimates are combined, they count each of their games once" (
  level_seed: Int,
  colors: ColorCount,
  skill: Skill,
  runs: [(FewSeeds, FewGames); 5],
) {
  level = random_level(level_seed, colors)
  var played = Map.of_pairs([((0, 0), play(level, 1, 0, skill: skill)[0])])
  for (seed, count) in runs {
    for game, ended in play(level, count + 1, seed, skill: skill) { played[(seed, game)] = ended }
  }

  (left, right) = (combine_all(level, skill, runs[..2]), combine_all(level, skill, runs[2..]))
  for all in [
    left.combined_with(right),
    right.combined_with(left),
    combine_all(level, skill, runs),
  ] {
    expect counts_of(all) == expected_counts(played.values()) and all.skill == skill
  }
}

test "estimates of levels that are written differently aren't combined, whatever their skills" {
  level = each(
    eleven_red,
    Level { ..readme_level, move_limit: 14 },
    Level { ..readme_level, goals: readme_level.goals.reversed() },
    Level { ..readme_level, goals: readme_level.goals + [Goal.clear_jelly] },
    Level { ..readme_level, colors: readme_level.colors.reversed() },
    Level { ..readme_level, shape: readme_level.shape.replace("#", ".") },
    Level { ..readme_level, shape: readme_level.shape + "\n" },
  )

  (first, second) = (estimate(readme_level, 100, 1), estimate(level, 100, 2, skill: each(0, 50)))
  expect first.combined_with(second) fails :levels_differ
  expect second.combined_with(first) fails :levels_differ

  combined = first.combined_with(estimate(readme_level, 1, 3))
  expect combined.combined_with(second) fails :levels_differ
  expect "{CombineError.levels_differ}"
    == "the estimates can't be combined, since their levels differ"
}

test "estimates at different skills aren't combined" {
  (casual, careful) = (estimate(readme_level, 100, 1), estimate(readme_level, 100, 2, skill: 50))
  expect casual.combined_with(careful) fails :skills_differ
  expect careful.combined_with(casual) fails :skills_differ
  expect "{CombineError.skills_differ}"
    == "the estimates can't be combined, since their skills differ"
}
