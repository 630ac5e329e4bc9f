// Turns the film's cells into smooth textures, from which the oil can be drawn at any size.
import gpu
import graphics { Frame, Texture }
import shading { Rgba, Vec2, direction, rgba, saturate, sqrt, transparent, vec2 }
import ./cost { Drops, half_full, max_heat }
import ./lattice { cell_count }
import ./world { World }

// While the film plays, each frame is blended into the last by this much, which calms the shiver
// of single swaps.
pub const calm_freshness: F32 = 0.3

// The grain changes slowly, so its texture has just one texel to a cell, to the nearest whole one.
const grains_width = lattice.size.x.round().to_int_clamped()
const grains_height = lattice.size.y.round().to_int_clamped()

// The levels give each stripe its edge, so their texture is finer. Its size is rounded down.
const texels_per_cell = 3
const levels_width = (lattice.size.x * texels_per_cell).to_int_clamped()
const levels_height = (lattice.size.y * texels_per_cell).to_int_clamped()

const grain_samples = 40
const grain_radius: F32 = 8

// Turning by this much each time spreads samples evenly around a point.
const golden_angle: F32 = 2.39996

pub type Relief { levels: Texture, grains: Texture }

// The film at one place. `level` runs from -1 for pure ink to 1 for pure gold, and `slope` is how
// it changes per cell. `grain` points at twice the angle of the slopes nearby, so that both sides
// of a stripe agree, and is short where they have no one direction. `steepness` is their mean size.
pub data Spot { level: F32, slope: Vec2, grain: Vec2, steepness: F32, warmth: F32 }

// With a `freshness` of 1, nothing is left of the last frame, and with 0 that's drawn again.
pub fn Relief.new(edit frame: Frame, world: World, freshness: F32) -> Relief {
  gold = gpu.Buffer.of(world.oils.gold)
  levels = if world.sketch.is_blank() {
    draw_levels(edit frame, gold, gold, freshness)
  } else {
    shown = gpu.Buffer.of(List.filled_by(cell_count, cell => world.shown_gold(cell)))
    draw_levels(edit frame, gold, shown, freshness)
  }

  warmth = gpu.Buffer.of(world.plate.warmth)
  grains = frame.render_to_texture(grains_width, grains_height, transparent, (edit pass) => {
    pass.fill_with_alpha(:replace, pixel => {
      heat = F32(warmth.items()[lattice.cell_at(pixel.uv * lattice.size)]) / max_heat
      grain_and_steepness(levels, pixel.uv).rgb().with_alpha(heat)
    })
  })

  Relief { levels, grains }
}

pub fn Relief.spot(self, at: Vec2) -> Spot {
  (levels, grains) = (@levels.sample(at / lattice.size), @grains.sample(at / lattice.size))
  Spot {
    level: levels.r,
    slope: levels.gb(),
    grain: grains.rg(),
    steepness: grains.b,
    warmth: grains.a,
  }
}

fn draw_levels(
  edit frame: Frame,
  gold: gpu.Buffer<Drops>,
  shown: gpu.Buffer<Drops>,
  freshness: F32,
) -> Texture {
  frame.render_to_persistent_texture(0, levels_width, levels_height, (edit pass, last_frame) => {
    pass.fill_with_alpha(:replace, pixel => {
      last = if freshness < 1 { last_frame.sample(pixel.uv) } else { transparent }
      last.mix(level_and_slope(gold, shown, pixel.uv * lattice.size), max(freshness, 1 - last.a))
    })
  })
}

// Averages the nearby cells under a bell-shaped weight. The slope is that average's derivative.
// Those that are over an edge give their own gold, or a sketch would show at the opposite one.
fn level_and_slope(gold: gpu.Buffer<Drops>, shown: gpu.Buffer<Drops>, at: Vec2) -> Rgba {
  nearest = lattice.snapped(at)
  var sum = transparent, weights = transparent
  for row in -2..=2 {
    for column in -2..=2 {
      center = nearest + vec2(F32(column) + F32(row) / 2, F32(row) * lattice.row_height)
      nearness = saturate(1 - (center - at).length_squared() / 4)
      rise = (center - at) * (2.5 * nearness.powi(4))
      weight = rgba(nearness.powi(5), rise.x, rise.y, 0)
      weights += weight
      cell = lattice.cell_at(center)
      drops = if is_over_edge(center) { gold.items()[cell] } else { shown.items()[cell] }
      sum += weight * (F32(drops) / half_full - 1)
    }
  }

  level = sum.r / weights.r
  slope = (sum.gb() - weights.gb() * level) / weights.r
  rgba(level, slope.x, slope.y, 1)
}

// A cell that's right on the edge isn't over it, however its place was rounded.
fn is_over_edge(center: Vec2) -> Bool {
  not (-0.1 < center.x < lattice.size.x + 0.1 and -0.1 < center.y < lattice.size.y + 0.1)
}

fn grain_and_steepness(levels: Texture, uv: Vec2) -> Rgba {
  var doubled = Vec2.zero(), squares: F32 = 0.001
  for k in 0..grain_samples {
    offset = direction(F32(k) * golden_angle) * (grain_radius * F32(k) / grain_samples)
    slope = levels.sample(uv + offset / lattice.size).gb()
    doubled += slope.rotate(slope)
    squares += slope.length_squared()
  }

  rgba(doubled.x / squares, doubled.y / squares, sqrt(squares / grain_samples), 1)
}
