// The tools that a person can use on the film.
import shading { Vec2, vec2 }

// A radius is in cells.
pub table Tool | label: Str | radius: F32 | hint: Str {
  comb         | "Comb"     | 26          | "Drag, and the stripes follow your stroke."
  warm         | "Warm"     | 32          | "Melt a tangle, and watch it grow back in order."
  paint        | "Paint"    | 17          | "An even mixture makes stripes, and an uneven one makes dots."
  post         | "Post"     | 3           | "Tap for a guide post, or drag a fence for the stripes to follow."
  pull         | "Pull"     | 9           | "Rub over posts to pull them out."
}

// Paint that's any more uneven than this can leave a blank film at the opening heat.
pub const least_gold = 39
pub const most_gold = 61

// The share of paint that's gold.
pub type Percent = Int where least_gold <= it <= most_gold

// The slider opens at a share that makes dots, so that the first stroke of Paint shows.
pub const opening_paint: Percent = 41

// One touch of a tool. `heading` is the way that it's moving, and is 1 long.
pub data Dab {
  tool: Tool,
  at: Vec2,
  heading: Vec2 = vec2(1, 0),
  paint: Percent = opening_paint,
  is_on_paused_film: Bool = false,
}
