// A film's oils, with their ties and the posts that stand in them, and the swap that's the only way
// for oil to move. Other modules can't write these fields, so the claims here hold whatever they
// ask for.
import bytes { Bytes }
import ./cost { Drops, Ties, capacity, contrast_weight, max_ties, tie_weight }
import ./lattice { Border, Cell, Side, border_count, cell_count, neighbor, owner, partner }
import ./plate { Plate }

// The drops of gold that a border's owner gives its partner, for as many of ink. If it's negative,
// they go the other way.
pub type Trade = Int where -capacity <= it <= capacity

// The rise in cost that a warm swap puts up with, for each unit of luck and of heat squared. With
// the best of luck, that's the cost of a contrast of two drops for each degree.
const rise_per_luck = 64

// Trading one drop shifts each cell's contrast with its five other neighbors by 1, and the contrast
// between the two cells by 2. This is the sum of those shifts' squares.
const squared_shifts = 2 * 5 + 2 * 2

pub type Oils {
  pub readonly gold: List<Drops>,
  pub readonly ties: List<Ties>,
  pub readonly is_post: List<Bool>,
} where gold.size == cell_count and ties.size == border_count and is_post.size == cell_count

pub Oils is Bytes

// A perfect mixture, with this much gold in every cell.
pub fn Oils.new(gold: Drops) -> Oils {
  claim every cell in 0..cell_count { result.mixture(cell) == gold and not result.is_post[cell] }

  Oils {
    gold: List.filled(cell_count, gold),
    ties: List.filled(border_count, 0),
    is_post: List.filled(cell_count, false),
  }
}

pub spec fn Oils.total_gold(self) -> Int { @gold.sum(gold => Int(gold)) }

pub spec fn Oils.total_ink(self) -> Int { @gold.sum(gold => capacity - Int(gold)) }

// No post has come, gone or moved, and the oil under each is as it was.
pub spec fn Oils.has_posts_of(self, earlier: Oils) -> Bool {
  @is_post == earlier.is_post
    and every cell in 0..cell_count { not @is_post[cell] or @gold[cell] == earlier.gold[cell] }
}

// Every drop is still tied to the cell that it was.
pub spec fn Oils.has_mixtures_of(self, earlier: Oils) -> Bool {
  every cell in 0..cell_count { @mixture(cell) == earlier.mixture(cell) }
}

// Nothing has changed but a border's ties, and the two cells that share it.
pub spec fn Oils.differs_only_at(self, border: Border, earlier: Oils) -> Bool {
  (every other in 0..border_count { other == border or @ties[other] == earlier.ties[other] })
    and every cell in 0..cell_count {
      cell == owner(border) or cell == partner(border) or @gold[cell] == earlier.gold[cell]
    }
}

// The gold that a cell would hold if every tie were slack. Swaps don't change it, so a painted
// mixture stays where it was painted.
pub fn Oils.mixture(self, cell: Cell) -> Int {
  var gold = Int(@gold[cell])
  for side in 0..3 {
    gold += Int(@ties[lattice.border_on(cell, side)])
      - Int(@ties[lattice.border_on(cell, side + 3)])
  }

  gold
}

// The cell has this mixture, or else it has no more of one oil to give up.
pub spec fn Oils.is_painted(self, cell: Cell, mixture: Int) -> Bool {
  @mixture(cell) == mixture
    or (@mixture(cell) > mixture and @gold[cell] == 0)
    or (@mixture(cell) < mixture and @gold[cell] == capacity)
}

// Pours one oil into a cell in place of the other, to make this its mixture.
pub fn Oils.paint(edit self, cell: Cell, mixture: Drops) {
  claim @is_post[cell] or @is_painted(cell, mixture)
  claim @has_posts_of(old self) and @ties == old @ties
  claim every other in 0..cell_count { other == cell or @gold[other] == (old @gold)[other] }

  if @is_post[cell] { return }
  @gold[cell] = Drops((Int(@gold[cell]) + mixture - @mixture(cell)).clamp(0, capacity))
}

pub fn Oils.posts(self) -> List<Cell> {
  claim every cell in 0..cell_count { result.has(cell) == @is_post[cell] }

  var posts = List<Cell>()
  for cell in 0..cell_count {
    if @is_post[cell] { posts.push(cell) }
  }

  posts
}

pub fn Oils.set_post(edit self, cell: Cell, is_there: Bool) {
  claim @is_post[cell] == is_there
  claim every other in 0..cell_count { other == cell or @is_post[other] == (old @is_post)[other] }
  claim @gold == old @gold and @ties == old @ties

  @is_post[cell] = is_there
}

// Every part of the film's cost that a swap across this border can change.
pub spec fn Oils.local_cost(self, plate: Plate, border: Border) -> Int {
  (giver, taker) = (owner(border), partner(border))
  counted_twice = cost.of_contrast(@gold[giver], @gold[taker])
  @cost_around(plate, giver)
    + @cost_around(plate, taker)
    - counted_twice
    + cost.of_ties(@ties[border])
}

spec fn Oils.cost_around(self, plate: Plate, cell: Cell) -> Int {
  cost.of_cell(@gold[cell], plate.heat_at(cell), plate.lure(cell))
    + cost.of_contrast(@gold[cell], @gold[neighbor(cell, 0)])
    + cost.of_contrast(@gold[cell], @gold[neighbor(cell, 1)])
    + cost.of_contrast(@gold[cell], @gold[neighbor(cell, 2)])
    + cost.of_contrast(@gold[cell], @gold[neighbor(cell, 3)])
    + cost.of_contrast(@gold[cell], @gold[neighbor(cell, 4)])
    + cost.of_contrast(@gold[cell], @gold[neighbor(cell, 5)])
}

// Makes the trade if it doesn't raise the local cost. Warm cells also put up with a rise, by more
// the warmer they are and the greater their `luck`.
pub inline fn Oils.try_swap(edit self, plate: Plate, border: Border, trade: Trade, luck: u16) {
  spec is_cold = plate.heat_at(owner(border)) == 0 and plate.heat_at(partner(border)) == 0

  claim @total_gold() == old @total_gold() and @total_ink() == old @total_ink()
  claim @has_posts_of(old self)
  claim @has_mixtures_of(old self)
  claim @differs_only_at(border, old self)
  claim if is_cold { @local_cost(plate, border) <= old @local_cost(plate, border) }

  // Nor does it rise by more than the warmer of the two cells allows.
  spec hottest = Int(max(plate.heat_at(owner(border)), plate.heat_at(partner(border))))
  claim @local_cost(plate, border) - old @local_cost(plate, border) <= hottest * hottest * 64 * luck

  // The trade is made whole or not at all, and one that's possible and isn't uphill is always made.
  claim @has_traded(border, trade, old self) or identical(self, old self)
  claim if old @can_swap(border, trade) and old @is_no_dearer(plate, border, trade) {
    @has_traded(border, trade, old self)
  }

  if not @can_swap(border, trade) { return }
  heat = Int(plate.heat_at(owner(border)))
  if @rise(plate, border, trade) <= heat * heat * rise_per_luck * luck { @swap(border, trade) }
}

spec fn Oils.has_traded(self, border: Border, trade: Trade, earlier: Oils) -> Bool {
  @gold[owner(border)] == earlier.gold[owner(border)] - trade
    and @gold[partner(border)] == earlier.gold[partner(border)] + trade
}

spec fn Oils.is_no_dearer(self, plate: Plate, border: Border, trade: Trade) -> Bool {
  require @can_swap(border, trade)

  @swapped(border, trade).local_cost(plate, border) <= @local_cost(plate, border)
}

// Only proofs use this, since they can't call a function that edits.
fn Oils.swapped(self, border: Border, trade: Trade) -> Oils {
  proved require @can_swap(border, trade)

  var oils = self
  oils.swap(border, trade)
  oils
}

// Neither cell is a post, and both have the drops to give.
inline fn Oils.can_swap(self, border: Border, trade: Trade) -> Bool {
  (giver, taker) = (owner(border), partner(border))
  not @is_post[giver]
    and not @is_post[taker]
    and 0 <= Int(@gold[giver]) - trade <= capacity
    and 0 <= Int(@gold[taker]) + trade <= capacity
    and -max_ties <= Int(@ties[border]) + trade <= max_ties
}

inline fn Oils.swap(edit self, border: Border, trade: Trade) {
  proved require @can_swap(border, trade)

  (giver, taker) = (owner(border), partner(border))
  (@gold[giver], @gold[taker]) =
    (Drops(Int(@gold[giver]) - trade), Drops(Int(@gold[taker]) + trade))
  @ties[border] = Ties(Int(@ties[border]) + trade)
}

// How much a trade would add to the local cost, with the squares multiplied out.
inline fn Oils.rise(self, plate: Plate, border: Border, trade: Trade) -> Int {
  proved require @can_swap(border, trade)
  claim result == @swapped(border, trade).local_cost(plate, border) - @local_cost(plate, border)

  spec after = @swapped(border, trade)
  proof rise_around(self, after, plate, owner(border), border / cell_count, -trade)
  proof rise_around(self, after, plate, partner(border), border / cell_count + 3, trade)

  @rise_in_cell(plate, owner(border), -trade)
    + @rise_in_cell(plate, partner(border), trade)
    + @slope_between_cells(border) * trade
    + (squared_shifts * contrast_weight + tie_weight) * trade * trade
}

// How the cost around a cell rises when it gains gold from its neighbor on one side. Five of its
// contrasts shift by the gain and the sixth by twice that, and 9 is the sum of five 1s and 2
// squared.
proof fn rise_around(before: Oils, after: Oils, plate: Plate, cell: Cell, side: Side, gain: Trade) {
  require after.gold[cell] == before.gold[cell] + gain
  require every k in 0..6 {
    after.gold[neighbor(cell, k)]
      == before.gold[neighbor(cell, k)] - (if k == side { gain } else { 0 })
  }

  spec lead =
    before.lead_over_neighbors(cell) + before.gold[cell] - before.gold[neighbor(cell, side)]
  claim after.cost_around(plate, cell) - before.cost_around(plate, cell)
    == before.rise_in_cell(plate, cell, gain) + contrast_weight * gain * (2 * lead + 9 * gain)
}

inline fn Oils.rise_in_cell(self, plate: Plate, cell: Cell, gain: Trade) -> Int {
  proved require 0 <= Int(@gold[cell]) + gain <= capacity

  (gold, heat, lure) = (@gold[cell], plate.heat_at(cell), plate.lure(cell))
  cost.of_cell(Drops(Int(gold) + gain), heat, lure) - cost.of_cell(gold, heat, lure)
}

// About how much the local cost rises for the first drop that's traded across a border.
pub inline fn Oils.slope(self, plate: Plate, border: Border) -> Int {
  (giver, taker) = (owner(border), partner(border))
  cost.slope_of_cell(@gold[taker], plate.heat_at(taker), plate.lure(taker))
    - cost.slope_of_cell(@gold[giver], plate.heat_at(giver), plate.lure(giver))
    + @slope_between_cells(border)
}

// The part of the slope that comes from contrast and from ties.
inline fn Oils.slope_between_cells(self, border: Border) -> Int {
  2 * contrast_weight * (
    @lead_over_neighbors(partner(border)) - @lead_over_neighbors(owner(border))
  ) + 2 * tie_weight * Int(@ties[border])
}

inline fn Oils.lead_over_neighbors(self, cell: Cell) -> Int {
  6 * Int(@gold[cell])
    - @gold[neighbor(cell, 0)]
    - @gold[neighbor(cell, 1)]
    - @gold[neighbor(cell, 2)]
    - @gold[neighbor(cell, 3)]
    - @gold[neighbor(cell, 4)]
    - @gold[neighbor(cell, 5)]
}
