// The plain version, which plays one game alone and checks it cell by cell. It shares only the
// types of a level and an outcome with the package, and takes for granted that the level is valid.
import random
import ../../core/level { Color, Level }
import ../../core/outcome { Outcome }
import ./grid { Cell, Grid, Place, Swap }

// The generator xoroshiro128++, as its authors give it.
pub data Generator { s0: u64, s1: u64 }

pub fn Generator.next(edit self) -> u64 {
  output = (@s0 +% @s1).rotate_left(17) +% @s0
  @s1 ^= @s0
  @s0 = @s0.rotate_left(49) ^ @s1 ^ (@s1 <<% 21)
  @s1 = @s1.rotate_left(28)
  output
}

fn Generator.of_game(seed: Int, number: Size) -> Generator {
  if -2_147_483_648 <= seed <= 2_147_483_647 {
    var stream = random.stream(seed, number)
    s0 = stream.next()
    return Generator { s0, s1: stream.next() | 1 }
  }

  // Any other seed goes through three rounds of a Feistel network, whose second word stays even.
  var s0 = u64.wrap(seed), s1 = u64(2 * number)
  s1 ^= split_mix(s0) / 2 * 2
  s0 ^= split_mix(s1)
  s1 ^= split_mix(s0) / 2 * 2
  Generator { s0, s1 }
}

// What the generator SplitMix64 gives for a state, as its authors give it.
fn split_mix(state: u64) -> u64 {
  var z = state
  z = (z ^ (z >> 30)) *% 0xbf58476d1ce4e5b9
  z = (z ^ (z >> 27)) *% 0x94d049bb133111eb
  z ^ (z >> 31)
}

type Game {
  level: Level,
  generator: Generator,
  grid: Grid,
  jelly: List<Place>,
  cleared_by_color: List<Int>,
}

pub fn play(level: Level, seed: Int, number: Size, skill: Int = 0) -> Outcome {
  var game = Game.new(level, seed, number), outcome = Outcome {}
  game.deal()
  while not outcome.is_won and outcome.moves < level.move_limit {
    if game.grid.legal_swaps().is_empty() {
      outcome.reshuffles += 1
      game.deal()
    }

    game.make_move(skill)
    outcome.moves += 1
    outcome.is_won = game.has_met_goals()
  }

  for color in 0..level.colors.size { outcome.gems[color] = game.grid.bitboard(:gem(color)) }
  outcome
}

// Says whether a game that plays all of its moves clears any jelly at all.
pub fn clears_some_jelly(level: Level, seed: Int) -> Bool {
  var game = Game.new(level, seed, 0)
  at_first = game.jelly.size
  for _ in 0..level.move_limit {
    if game.grid.legal_swaps().is_empty() { game.deal() }
    game.make_move(skill: 0)
  }

  game.jelly.size < at_first
}

// Says whether any jelly is in a line whose gems can change.
pub fn has_jelly_in_a_changing_line(level: Level) -> Bool {
  game = Game.new(level, 0, 0)
  game.grid.places_in_changing_lines().any(place => game.jelly.has(place))
}

fn Game.new(level: Level, seed: Int, number: Size) -> Game {
  var rows = List<List<Cell>>(), jelly = List<Place>()
  for row, line in level.shape.lines().reversed() {
    rows.push(line.bytes.map(symbol => if symbol == '#' { Cell.hole } else { Cell.empty }))
    for column, symbol in line.bytes {
      if symbol == 'j' { jelly.push(Place { row, column }) }
    }
  }

  generator = Generator.of_game(seed, number)
  Game { level, generator, grid: Grid { rows }, jelly, cleared_by_color: level.colors.map(_ => 0) }
}

// Fills the board and lets it settle, for no credit, until that leaves a legal move.
fn Game.deal(edit self) {
  loop {
    @replace_gems(@grid.places().filter(place => @grid.at(place) is not :hole))
    while not @grid.runs().is_empty() { @replace_gems(@grid.runs()) }
    if not @grid.legal_swaps().is_empty() { return }
  }
}

fn Game.make_move(edit self, skill: Int) {
  // A player with no skill doesn't roll to aim.
  aims = skill > 0 and @pick(100) < skill
  swaps = if aims { @best_swaps() } else { @grid.legal_swaps() }
  @grid.exchange(swaps[@pick(swaps.size)])
  loop {
    runs = @grid.runs()
    if runs.is_empty() { return }
    for place in runs {
      if @grid.at(place) is :gem(color) { @cleared_by_color[color] += 1 }
    }

    @jelly.retain(place => not runs.has(place))
    @replace_gems(runs)
  }
}

fn Game.pick(edit self, choices: Int) -> Int { Int(@generator.next() >> 32) * choices / (1 << 32) }

fn Game.best_swaps(self) -> List<Swap> {
  legal = @grid.legal_swaps()
  greatest = legal.map(swap => @worth(swap)).max()
  legal.filter(swap => @worth(swap) == greatest)
}

fn Game.worth(self, swap: Swap) -> Int {
  var trial = copy @grid
  trial.exchange(swap)
  runs = trial.runs()

  // Of like goals, the larger needs more. One that's been met, or that the level lacks, needs none.
  var gems_needed = 0, needed_by_color = @level.colors.map(_ => 0), jelly = 0
  for goal in @level.goals {
    match goal {
      :clear_gems(count) => gems_needed = max(gems_needed, count - @cleared_by_color.sum())
      :collect(color, count) => {
        number = @number_of(color)
        needed_by_color[number] = max(needed_by_color[number], count - @cleared_by_color[number])
      }
      :clear_jelly => jelly = runs.count(place => @jelly.has(place))
    }
  }

  var worth = min(runs.size, gems_needed) + jelly
  for color, needed in needed_by_color {
    worth += min(runs.count(place => trial.at(place) == :gem(color)), needed)
  }

  worth
}

fn Game.replace_gems(edit self, places: [Place]) {
  for place in places { @grid.put(place, :empty) }
  @grid.drop_gems()
  loop {
    empty = @grid.places().filter(place => @grid.at(place) is :empty)
    if empty.is_empty() { return }
    @roll_for(empty)
  }
}

// Each place rolls a die, whose face is read from its own bit of a few random words. It stays empty
// if the face has no color.
fn Game.roll_for(edit self, places: [Place]) {
  colors = @level.colors.size
  var words = List<u64>()
  for _ in 0..(if colors <= 4 { 2 } else { 3 }) { words.push(@generator.next()) }
  for place in places {
    var face = 0
    for digit, word in words {
      face += Int((word >> (8 * place.row + place.column)) & 1) << digit
    }

    if face < colors { @grid.put(place, :gem(face)) }
  }
}

fn Game.has_met_goals(self) -> Bool {
  @level.goals.all(goal => match goal {
    :clear_gems(count) => @cleared_by_color.sum() >= count
    :collect(color, count) => @cleared_by_color[@number_of(color)] >= count
    :clear_jelly => @jelly.is_empty()
  })
}

fn Game.number_of(self, color: Color) -> Int {
  @level.colors.find(color) else panic("the level has the color")
}
