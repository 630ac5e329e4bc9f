// The plate that the film lies on, which can heat each cell and attract either oil to it.
import bytes { Bytes }
import math { tau }
import shading { Vec2, cos, mix, smoothstep }
import ./cost { Heat, Lure, max_heat, max_lure, stripe_spacing }
import ./lattice { Cell, cell_count, cells_within, center_of }

// Posts are at least twice this far apart, so their coats never overlap.
pub const coat_radius: F32 = 2.1

// This is weaker than a fresh groove, which has `max_lure`, but it holds a gold stripe to a fence.
const coat_lure = 90

// Each dab of the lamp closes one part in this many of the gap to its full heat. So a patch melts
// over a few frames, and not at a touch.
const warming_lag = 6

// The comb presses fully this far ahead of its center and behind it, and not at all beyond its
// reach. Dabs are a cell apart, so it misses nothing, and it's thin enough to follow a curve.
const comb_firm_reach: F32 = 1.5
const comb_reach: F32 = 4

// Its two ends ease off over about half a stripe, so that its grooves blend into the pattern.
const comb_taper: F32 = 4

// `heat` is the Heat setting of the last step, and `warmth` is where the lamp has made the plate
// hotter than that. `lures` are the comb's grooves and the posts' coats together, and they fade
// back to `coats`.
pub type Plate {
  pub heat: Heat,
  pub readonly warmth: List<Heat>,
  lures: List<Lure>,
  coats: List<Lure>,
} where warmth.size == cell_count and lures.size == cell_count and coats.size == cell_count

pub Plate is Bytes { heat as "oven" }

pub fn Plate.new(heat: Heat) -> Plate {
  Plate {
    heat,
    warmth: List.filled(cell_count, 0),
    lures: List.filled(cell_count, 0),
    coats: List.filled(cell_count, 0),
  }
}

pub inline fn Plate.heat_at(self, cell: Cell) -> Heat {
  claim result == if @warmth[cell] > @heat { @warmth[cell] } else { @heat }
  claim (result == 0) == (@heat == 0 and @warmth[cell] == 0)

  max(@heat, @warmth[cell])
}

pub inline fn Plate.lure(self, cell: Cell) -> Lure { @lures[cell] }

pub spec fn Plate.with_heat(self, heat: Heat) -> Plate { Plate { ..self, heat } }

pub spec fn Plate.has_coats_of(self, earlier: Plate) -> Bool { @coats == earlier.coats }

pub spec fn Plate.has_no_warmth(self) -> Bool {
  every warmth in @warmth { warmth == 0 }
}

pub spec fn Plate.is_cold(self) -> Bool { @heat == 0 and @has_no_warmth() }

// The lamp's warmth is a degree less wherever there was any, so it's all gone in `max_heat` steps.
pub spec fn Plate.has_cooled_from(self, earlier: Plate) -> Bool {
  every cell in 0..cell_count { @warmth[cell] == max(Int(earlier.warmth[cell]) - 1, 0) }
}

pub fn Plate.warm(edit self, center: Vec2, radius: F32) {
  for cell in cells_within(center, radius) {
    nearness = smoothstep(radius, radius * 0.2, (center_of(cell) - center).length())
    hottest = Heat((nearness * max_heat).to_int_clamped(0, max_heat))
    if @warmth[cell] < hottest { @warmth[cell] += (hottest - @warmth[cell]) / warming_lag }
  }
}

// Leaves short grooves that run along `heading`, a stripe apart, for the gold to fall into.
pub fn Plate.comb(edit self, cells: [Cell], center: Vec2, heading: Vec2, radius: F32) {
  for cell in cells {
    offset = center_of(cell) - center
    groove = cos(offset.cross(heading) * tau / stripe_spacing) * max_lure
    @lures[cell] = to_lure(mix(F32(@lures[cell]), groove, comb_pressure(offset, heading, radius)))
  }
}

// How hard the comb presses at this offset from its center, from 0 to 1.
pub inline fn comb_pressure(offset: Vec2, heading: Vec2, radius: F32) -> F32 {
  (along, across) = (offset.dot(heading), offset.cross(heading))
  smoothstep(comb_reach, comb_firm_reach, along.abs())
    * smoothstep(radius, radius - comb_taper, across.abs())
}

// The comb is thin, so it misses most of the cells inside its rim.
pub fn cells_under_comb(center: Vec2, heading: Vec2, radius: F32) -> List<Cell> {
  cells_within(center, radius)
    .filter(cell => comb_pressure(center_of(cell) - center, heading, radius) > 0)
}

fn to_lure(amount: F32) -> Lure { Lure(amount.round().to_int_clamped(-max_lure, max_lure)) }

// Lets warmth and grooves fade a little.
pub fn Plate.fade(edit self) {
  claim @heat == old @heat and @has_cooled_from(old self)

  for cell in 0..cell_count {
    if @warmth[cell] > 0 { @warmth[cell] -= 1 }
    if @lures[cell] > @coats[cell] { @lures[cell] -= 1 }
    if @lures[cell] < @coats[cell] { @lures[cell] += 1 }
  }
}

// A post's coat attracts gold, which is how it guides the stripes.
pub fn Plate.set_coat(edit self, post: Cell, is_coated: Bool) {
  for cell in cells_within(center_of(post), coat_radius) {
    @coats[cell] = if is_coated { coat_lure } else { 0 }
  }
}
