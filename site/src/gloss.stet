// How the oils look: glossy ridges of gold that stand in dark ink. Both take a sheen from the way
// that the stripes run, so a patch that has lined up is all one color.
import math { tau }
import shading { Rgb, Vec2, Vec3, mix, rgb, saturate, smoothstep, sqrt, vec2, vec3 }
import ./cost { stripe_spacing }
import ./relief { Relief, Spot }

// The lamp is on the diagonal, so it's at the top left even when the film lies on its side.
pub const toward_lamp: Vec3 = vec3(-0.45, -0.45, 0.77)
const mirror_normal: Vec3 = vec3(-0.24, -0.24, 0.9407)

const ember: Rgb = rgb(0.75, 0.07, 0.02)

// `pixel_size` is in cells.
pub fn color_at(relief: Relief, at: Vec2, pixel_size: F32) -> Rgb {
  spot = relief.spot(at)
  shadow = smoothstep(-0.25, 0.2, relief.spot(at + toward_lamp.xy() * 1.5).level)

  // Where the oils have mixed, the edge between them blurs away.
  mixed = smoothstep(0.17, 0.02, spot.steepness)
  edge = spot.slope.length() * pixel_size * 0.8 + 0.002 + mixed * mixed * 0.22
  ink(spot, shadow).mix(gold(spot), smoothstep(-edge, edge, spot.level))
    + ember * (spot.warmth * spot.warmth)
}

fn gold(spot: Spot) -> Rgb {
  tint = sheen(spot.grain, rgb(1, 0.56, 0.015), rgb(1, 0.27, 0.008), rgb(1, 0.8, 0.2))
  normal = surface_normal(spot)
  light = saturate(normal.dot(toward_lamp))

  // Light that enters a ridge comes out on its far side, deeper in color.
  through = tint * tint * (0.1 + 0.9 * saturate(-normal.xy().dot(toward_lamp.xy())))
  tint * (light * normal.z * 0.92) + through + rgb(1, 0.95, 0.8) * (glint(normal) * 0.7)
}

fn ink(spot: Spot, shadow: F32) -> Rgb {
  tint = sheen(spot.grain, rgb(0.001, 0.06, 0.08), rgb(0.025, 0.006, 0.065), rgb(0.003, 0.02, 0.11))
  tint * mix(1, 0.25, shadow)
}

// A stripe's level is close to a sine wave, and this rounds each crest of that into half a tube.
fn surface_normal(spot: Spot) -> Vec3 {
  tilt = spot.slope * (-0.5 * stripe_spacing / tau)
  Vec3.of(tilt, sqrt(spot.level * spot.level + 0.01)).normalize_or_zero()
}

// How much of the lamp a shiny surface reflects to the viewer.
pub fn glint(normal: Vec3) -> F32 { saturate(normal.dot(mirror_normal)).powi(110) }

// Blends three colors for stripes that run 60 degrees apart. Dots get the mean of them.
fn sheen(grain: Vec2, first: Rgb, second: Rgb, third: Rgb) -> Rgb {
  share_of_first = (1 + grain.dot(vec2(-1, 0))).powi(2)
  share_of_second = (1 + grain.dot(vec2(0.5, 0.866))).powi(2)
  share_of_third = (1 + grain.dot(vec2(0.5, -0.866))).powi(2)
  (first * share_of_first + second * share_of_second + third * share_of_third)
    / (share_of_first + share_of_second + share_of_third)
}
