// The stripes that the comb draws on a paused film, where no oil can move. They're a picture of its
// grooves, which the oils fall into once the film plays.
import bytes { Bytes }
import shading { Vec2 }
import ./cost { Drops, Lure, capacity, max_lure }
import ./lattice { Cell, cell_count, center_of }
import ./plate { comb_pressure }
import ./tools { Percent, least_gold, most_gold }

pub const full_cover = 255
pub const even_share = 50

// At the opening heat, a stripe's crest has about this many drops more than its mixture.
const crest = 480

// A Percent that takes up only a byte.
type Share = u8 where least_gold <= it <= most_gold

// `cover` is how much of a cell's own oil the stripes hide. The comb draws them as they'd be in an
// even mixture, so `share` is only uneven where paint has been laid over them.
pub data Trace { cover: u8 = 0, share: Share = even_share }

// A blank sketch has no traces, so it costs a playing film nothing.
pub type Sketch { traces: List<Trace> = [] } where traces.size == 0 or traces.size == cell_count

pub Sketch is Bytes

pub fn Sketch.new() -> Sketch { Sketch {} }

pub fn Sketch.is_blank(self) -> Bool { @traces.is_empty() }

pub fn Sketch.trace(self, cell: Cell) -> Trace {
  if @is_blank() { Trace {} } else { @traces[cell] }
}

// A cell is covered as firmly as any one dab has pressed it. If dabs added up, as their grooves do,
// a stroke would have a hard edge.
pub fn Sketch.comb(edit self, cells: [Cell], center: Vec2, heading: Vec2, radius: F32) {
  if @is_blank() { @traces = List.filled(cell_count, Trace {}) }
  for cell in cells {
    pressure = comb_pressure(center_of(cell) - center, heading, radius)
    firmness = u8((pressure * full_cover).to_int_clamped(0, full_cover))
    Trace { cover, share } = @traces[cell]
    @traces[cell] = Trace {
      cover: max(cover, firmness),
      share: Share(part_way(share, even_share, firmness)),
    }
  }
}

pub fn Sketch.paint(edit self, cells: [Cell], share: Percent) {
  if @is_blank() { return }
  for cell in cells { @traces[cell].share = Share(share) }
}

// The gold that's drawn for a cell that holds this much, and has this lure under it.
pub fn Trace.shown_gold(self, gold: Drops, lure: Lure) -> Drops {
  stripe = capacity * Int(@share) / 100 + crest * Int(lure) / max_lure
  Drops(part_way(gold, stripe, @cover))
}

// This goes all the way if `amount` is `full_cover`.
fn part_way(from: Int, to: Int, amount: u8) -> Int { from + (to - from) * amount / full_cover }
