// How marks look. Offsets and sizes are in cells, measured from a mark's center.
import shading { Rgb, Rgba, Vec2, rgb, saturate, smoothstep, vec2 }
import ./marks { Mark, Flash }

pub const badge_reach: F32 = 2.8
pub const flash_reach: F32 = 11

const badge_radius: F32 = 1.7

// style.css gives the card the same two colors.
const fork_color: Rgb = rgb(0.1, 1, 0.8)
const loose_end_color: Rgb = rgb(1, 0.22, 0.7)
const backing: Rgb = rgb(0.003, 0.004, 0.015)

// A dark disc with a bright rim, and on it a Y for a fork or a dot for a loose end.
pub fn badge(mark: Mark, offset: Vec2, pixel_size: F32) -> Rgba {
  presence = smoothstep(0.25, 0.8, mark.strength)
  at = offset / (0.4 + 0.6 * presence)
  (color, from_symbol) = match mark.kind {
    :fork => (fork_color, distance_to_y(at) - max(0.21, pixel_size * 0.8))
    :loose_end => (loose_end_color, at.length() - 0.7)
  }

  from_rim = (at.length() - badge_radius).abs() - 0.16
  blur = pixel_size * 0.7
  backing.mix(color, smoothstep(blur, -blur, min(from_symbol, from_rim)))
    .with_alpha(presence * smoothstep(blur, -blur, at.length() - badge_radius - 0.35))
}

fn distance_to_y(at: Vec2) -> F32 {
  mirrored = vec2(at.x.abs(), at.y)
  min(distance_to_arm(mirrored, vec2(0, 0.95)), distance_to_arm(mirrored, vec2(0.72, -0.64)))
}

fn distance_to_arm(at: Vec2, tip: Vec2) -> F32 {
  (at - tip * saturate(at.dot(tip) / tip.length_squared())).length()
}

// A flash is a glare as the two marks meet, and then a ring that spreads and fades.
pub fn glare_and_ring(flash: Flash, offset: Vec2) -> Rgba {
  left = 1 - saturate((flash.progress - 0.25) / 0.75)
  radius = (flash_reach - 1) * (1 - left * left)
  line = smoothstep(0.25 + left * 0.5, 0, (offset.length() - radius).abs()) * left
  glare = smoothstep(4.5, 0, offset.length()).powi(2) * left.powi(4)
  rgb(0.85, 1, 1).with_alpha(saturate(line + glare) * smoothstep(0.15, 0.27, flash.progress))
}
