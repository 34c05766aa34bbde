// Why no two games start with the same dice.
part of dice

// The step from one state of SplitMix64 to the next. Each stream is seeded by four of them.
const golden: u64 = 0x9E37_79B9_7F4A_7C15
const stream_step: u64 = 4 *% golden

pub proof fn no_two_start_alike(a: Int, i: Int, b: Int, j: Int) {
  require Int.min_value() <= a <= Int.max_value(), Int.min_value() <= b <= Int.max_value()
  require 0 <= i <= Int.max_value(), 0 <= j <= Int.max_value()
  require are_kept_apart(a, b, max(i, j) + 1)
  claim if Dice.new(a, i) == Dice.new(b, j) { a == b and i == j }

  only_short_seeds_are_odd(a, i)
  only_short_seeds_are_odd(b, j)
  if Dice.new(a, i) == Dice.new(b, j) {
    if not is_short_seed(a) {
      scrambling_loses_nothing(u64.wrap(a), u64(i), u64.wrap(b), u64(j))
    } else {
      the_stream_decides_the_low_word(i32(a), i)
      the_stream_decides_the_low_word(i32(b), j)  // So equal dice have equal streams.
      first_words_differ(stream_of(a, i), stream_of(b, j))
      short_seeds_stay_apart(i32(a), i, i32(b), j)
    }
  }
}

// Such dice would only ever roll the first color, and their deal would never settle.
pub proof fn none_start_as_all_zeros(seed: Int, number: Int) {
  require Int.min_value() <= seed <= Int.max_value(), 0 <= number <= Int.max_value()
  claim Dice.new(seed, number) != Dice { low: 0, high: 0 }

  if not is_short_seed(seed) and Dice.new(seed, number) == scrambled(0, 0) {
    scrambling_loses_nothing(u64.wrap(seed), u64(number), 0, 0)
  }
}

proof fn only_short_seeds_are_odd(seed: Int, number: Int) {
  require Int.min_value() <= seed <= Int.max_value(), 0 <= number <= Int.max_value()
  claim (Dice.new(seed, number).high & 1 != 0) == is_short_seed(seed)
}

proof fn scrambling_loses_nothing(a: u64, i: u64, b: u64, j: u64) {
  require i < 1 << 63, j < 1 << 63, scrambled(a, i) == scrambled(b, j)
  claim a == b and i == j

  // The three steps are undone in turn.
  (a_middle, b_middle) = ((i << 1) ^ (mix(a) & ~1), (j << 1) ^ (mix(b) & ~1))
  xor_cancels(a_middle, b_middle, mix(scrambled(a, i).low) & ~1)
  xor_cancels(a, b, mix(a_middle))
  xor_cancels(i << 1, j << 1, mix(a) & ~1)
}

proof fn xor_cancels(a: u64, b: u64, other: u64) {
  require a ^ other == b ^ other
  claim a == b by bits
}

// Returns the state of SplitMix64 that `random.stream` seeds its generator from.
spec fn stream_of(seed: Int, number: Int) -> u64 {
  opaque

  u64.wrap(seed) +% (u64.wrap(number) *% 4 *% golden)
}

// Returns the first word that xoshiro256** gives, once it's seeded from that state.
spec fn first_word(stream: u64) -> u64 {
  opaque

  (mix(stream +% golden +% golden) *% 5).rotate_left(7) *% 9
}

proof fn the_stream_decides_the_low_word(seed: i32, number: Int) {
  require 0 <= number <= Int.max_value()
  claim Dice.new(seed, number).low == first_word(stream_of(seed, number))
}

proof fn first_words_differ(a: u64, b: u64) {
  require first_word(a) == first_word(b)
  claim a == b

  (x, y) = (a +% golden +% golden, b +% golden +% golden)
  odd_factors_cancel((mix(x) *% 5).rotate_left(7), (mix(y) *% 5).rotate_left(7), 9)
  rotating_loses_nothing(mix(x) *% 5, mix(y) *% 5)
  odd_factors_cancel(mix(x), mix(y), 5)
  mixing_loses_nothing(x, y)
}

proof fn rotating_loses_nothing(a: u64, b: u64) {
  claim if a.rotate_left(7) == b.rotate_left(7) { a == b } by bits
}

proof fn mixing_loses_nothing(a: u64, b: u64) {
  require mix(a) == mix(b)
  claim a == b

  (x, y) = ((a ^ (a >> 30)) *% 0xBF58_476D_1CE4_E5B9, (b ^ (b >> 30)) *% 0xBF58_476D_1CE4_E5B9)
  (p, q) = ((x ^ (x >> 27)) *% 0x94D0_49BB_1331_11EB, (y ^ (y >> 27)) *% 0x94D0_49BB_1331_11EB)
  shifts_lose_nothing(p, q)
  odd_factors_cancel(x ^ (x >> 27), y ^ (y >> 27), 0x94D0_49BB_1331_11EB)
  shifts_lose_nothing(x, y)
  odd_factors_cancel(a ^ (a >> 30), b ^ (b >> 30), 0xBF58_476D_1CE4_E5B9)
  shifts_lose_nothing(a, b)
}

proof fn shifts_lose_nothing(a: u64, b: u64) {
  claim if a ^ (a >> 27) == b ^ (b >> 27) { a == b }
  claim if a ^ (a >> 30) == b ^ (b >> 30) { a == b }
  claim if a ^ (a >> 31) == b ^ (b >> 31) { a == b }

  shifts_can_be_undone(a)
  shifts_can_be_undone(b)
}

proof fn shifts_can_be_undone(word: u64) {
  spec (x, y, z) = (word ^ (word >> 27), word ^ (word >> 30), word ^ (word >> 31))
  claim x ^ (x >> 27) ^ (x >> 54) == word by bits
  claim y ^ (y >> 30) ^ (y >> 60) == word by bits
  claim z ^ (z >> 31) ^ (z >> 62) == word by bits
}

proof fn odd_factors_cancel(a: u64, b: u64, factor: u64) {
  require factor % 2 == 1, a *% factor == b *% factor
  claim a == b

  wraps = (a * factor) / (1 << 64) - (b * factor) / (1 << 64)
  only_zero_wraps_to_zero(a - b, factor, wraps, 64)
}

proof fn only_zero_wraps_to_zero(number: Int, factor: Int, wraps: Int, bits: Int) {
  require factor % 2 == 1, bits >= 0, -pow2(bits) < number < pow2(bits)
  require number * factor == wraps * pow2(bits)
  decreases bits
  claim number == 0

  if bits > 0 { only_zero_wraps_to_zero(number / 2, factor, wraps, bits - 1) }
}

proof fn short_seeds_stay_apart(a: i32, i: Int, b: i32, j: Int) {
  require 0 <= i < unshared_games, 0 <= j < unshared_games, stream_of(a, i) == stream_of(b, j)
  claim a == b and i == j

  wraps = (a + i * stream_step).floor_div(1 << 64) - (b + j * stream_step).floor_div(1 << 64)
  no_steps_come_close(a - b, i - j, wraps)
}

// Fewer steps than `unshared_games` never end within 2^32 of where they began.
proof fn no_steps_come_close(gap: Int, steps: Int, wraps: Int) {
  require -(1 << 32) < gap < 1 << 32, -unshared_games < steps < unshared_games
  require gap + steps * stream_step == wraps * (1 << 64)
  claim gap == 0 and steps == 0

  // This fraction is so near to stream_step / 2^64 that wraps / steps has to equal it.
  prove steps * 567_451_585 == wraps * 1_201_881_744
}
