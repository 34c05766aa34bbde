// Inside a game, a color is its position in the level's list of colors.

pub const max_colors = 8

pub type ColorNumber = Int where 0 <= it < max_colors

// With two colors, nearly every refill makes another run, so a cascade would hardly ever settle.
pub type ColorCount = Int where 3 <= it <= max_colors

// This is `for color in 0..n`, written out. With a real loop over 4, 6 or 8 colors, the compiler
// puts the colors in a vector's lanes in place of the games, which is four times slower.
pub inline fn each_color<n>(visit: fn(Int)) {
  require 3 <= n <= max_colors

  visit(0)
  visit(1)
  visit(2)
  if n > 3 { visit(3) }
  if n > 4 { visit(4) }
  if n > 5 { visit(5) }
  if n > 6 { visit(6) }
  if n > 7 { visit(7) }
}
