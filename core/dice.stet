// One game's random numbers.
//
// The generator is xoroshiro128++, since it has only two words of state, and needs no multiplying,
// which vector units do slowly. Games side by side all roll together, so a roll that not every
// game needs says whether this one did. If not, its dice stay as they were, and so never depend on
// its neighbors.
part proofs/dice

import random
import ./cells { Cells }
import ./digits { Digits }

pub data Dice { low: u64, high: u64 }

// Each game of each seed gets its own dice, which are made in one of two ways. Scrambling keeps all
// games apart. But designers have noted their results under short seeds, which fit in 32 bits, so
// those have to keep the games that `random.stream` gives them.
//
// `high` is odd just for the short seeds, so the two ways never give the same dice.
pub fn Dice.new(seed: Int, game_number: Int) -> Dice {
  require game_number >= 0

  if fits_in_32_bits(seed) {
    streamed(seed, game_number)
  } else {
    scrambled(u64.wrap(seed), u64(game_number))
  }
}

inline fn fits_in_32_bits(seed: Int) -> Bool {
  claim result == is_short_seed(seed)

  i32.of(seed) is not none
}

pub spec fn is_short_seed(seed: Int) -> Bool { -(1 << 31) <= seed < 1 << 31 }

// A stream starts from one word, which is the seed plus a fixed step for each game, with wrapping.
// So two seeds share games once some number of steps comes to the gap between them. Short seeds are
// less than 2^32 apart, which takes about three billion steps. This round number is safely below.
pub const unshared_games = 1_000_000_000

// Says whether the first games of these two seeds are sure to have different dice.
pub spec fn are_kept_apart(a: Int, b: Int, games: Int) -> Bool {
  games <= unshared_games or not (is_short_seed(a) and is_short_seed(b))
}

inline fn streamed(seed: Int, game_number: Int) -> Dice {
  var stream = random.stream(seed, game_number)
  low = stream.next()

  // A state of all zeros would never change.
  Dice { low, high: stream.next() | 1 }
}

// Each step changes one word by the other, so it could be undone, and no two games come out alike.
// Only game 0 of seed 0 would come out as all zeros, and that seed isn't scrambled.
inline fn scrambled(seed: u64, game_number: u64) -> Dice {
  middle = (game_number << 1) ^ (mix(seed) & ~1)
  low = seed ^ mix(middle)
  Dice { low, high: middle ^ (mix(low) & ~1) }
}

// This is SplitMix64's last step, which spreads each bit over the whole word.
inline fn mix(word: u64) -> u64 {
  var mixed = (word ^ (word >> 30)) *% 0xBF58_476D_1CE4_E5B9
  mixed = (mixed ^ (mixed >> 27)) *% 0x94D0_49BB_1331_11EB
  mixed ^ (mixed >> 31)
}

// Returns a number below `choices`, whose chances differ by at most 2^-32. With no choices it
// returns 0, and doesn't count as a roll.
pub inline fn Dice.pick(edit self, choices: u64) -> u64 {
  require choices < 1 << 32
  claim if choices == 0 { result == 0 and self == old self } else { result < choices }

  var rolled = copy self
  picked = ((rolled.next() >> 32) * choices) >> 32
  @keep_if(choices != 0, rolled)
  picked
}

// Returns what `pick` would, for claims.
pub spec fn Dice.picked(self, choices: u64) -> u64 {
  var dice = self
  if choices < 1 << 32 { dice.pick(choices) } else { 0 }
}

// Rolls a die for each of the empty cells at once, and writes the faces in `digits`. Returns the
// cells whose face isn't one of the n colors. Those have to roll again, which keeps the colors
// exactly equally likely.
pub inline fn Dice.roll_colors<n>(edit self, empty: Cells, edit digits: Digits<n>) -> Cells {
  claim digits.fills_in(old digits, empty, result)

  // Each word has one binary digit of every cell's face.
  ones = @next()
  twos = @next()
  fours = if n > 4 { @next() } else { 0 }
  digits.fill(empty, Digits { ones, twos, fours })
}

// The same, but with no empty cells it doesn't count as a roll.
pub inline fn Dice.roll_again<n>(edit self, empty: Cells, edit digits: Digits<n>) -> Cells {
  claim digits.fills_in(old digits, empty, result)

  var rolled = copy self
  still_empty = rolled.roll_colors(empty, edit digits)
  @keep_if(empty != 0, rolled)
  still_empty
}

inline fn Dice.next(edit self) -> u64 {
  output = (@low +% @high).rotate_left(17) +% @low
  mixed = @low ^ @high
  @low = @low.rotate_left(49) ^ mixed ^ (mixed <<% 21)
  @high = mixed.rotate_left(28)
  output
}

inline fn Dice.keep_if(edit self, was_needed: Bool, rolled: Dice) {
  @low = if was_needed { rolled.low } else { @low }
  @high = if was_needed { rolled.high } else { @high }
}
