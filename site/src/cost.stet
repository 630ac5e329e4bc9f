// What an arrangement of the two oils, gold and ink, costs. It's all in whole numbers.
//
// Mixed cells and unlike neighbors are costly, which alone would split the oils into two great
// patches. But each drop of gold is tied to a drop of ink, and a large patch stretches many ties
// across the borders inside it. The cheapest way out is stripes or dots, `stripe_spacing` apart.

// Every cell holds this many drops, and those that aren't gold are ink.
pub const capacity = 2048
pub const half_full = capacity / 2
pub const max_heat = 255
pub const max_lure = 127
pub const max_ties = 4096

// This follows from the weights of contrast and of ties, and changes if their ratio does.
pub const stripe_spacing: F32 = 7.5

pub const contrast_weight = 1_048_576
pub const tie_weight = 1_048_576
const lure_weight = 6_000_000

pub type Drops = u16 where it <= capacity

// The ties that cross a border. They're positive if their gold ends are in the border's partner.
pub type Ties = i16 where -max_ties <= it <= max_ties

pub type Heat = u8

// From this heat up, the stripes dissolve.
pub const melting_heat: Heat = 112

pub fn is_melting(heat: Heat) -> Bool { heat >= melting_heat }

// How strongly the plate under a cell attracts gold, or ink if it's negative.
pub type Lure = i8

// The oils mind each other less as they warm up, and at about half of `max_heat` they mix.
inline fn dislike(heat: Heat) -> Int { (640 - Int(heat)) * 4096 }

// A cell is cheapest when it's mostly one oil, though the last few drops are hard to squeeze out.
pub inline fn of_cell(gold: Drops, heat: Heat, lure: Lure) -> Int {
  excess = Int(gold) - half_full
  (excess * excess - dislike(heat)) * excess * excess - lure_weight * Int(lure) * excess
}

// About how much `of_cell` rises with one more drop of gold.
pub inline fn slope_of_cell(gold: Drops, heat: Heat, lure: Lure) -> Int {
  excess = Int(gold) - half_full
  (4 * excess * excess - 2 * dislike(heat)) * excess - lure_weight * Int(lure)
}

pub fn of_contrast(gold: Drops, gold_next_door: Drops) -> Int {
  difference = Int(gold) - Int(gold_next_door)
  contrast_weight * difference * difference
}

pub fn of_ties(ties: Ties) -> Int { tie_weight * Int(ties) * Int(ties) }
