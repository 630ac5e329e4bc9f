// The gold stripes, worn down to lines that are one cell wide. On those, a loose end is a cell with
// one neighbor, and a fork is a cell with three.
import ./cost { Drops, capacity }
import ./lattice { Cell, cell_count, neighbor }

// A branch with no more cells than this is only a bump or a dot.
const longest_twig = 3

const drops_per_layer = 32

pub type Skeleton { pub readonly cells: List<Cell>, has: List<Bool> } where has.size == cell_count

pub fn Skeleton.new(gold: [Drops], take is_gold: List<Bool>) -> Skeleton {
  require gold.size == cell_count and is_gold.size == cell_count

  var skeleton = Skeleton { cells: poorest_first(gold, is_gold), has: is_gold }
  skeleton.wear_down()
  for tip in skeleton.cells.filter(cell => skeleton.is_tip(cell)) { skeleton.snip_twig(tip) }
  skeleton.wear_down()
  skeleton
}

// Wearing cells away in this order leaves each line on the crest of its stripe.
fn poorest_first(gold: [Drops], is_gold: [Bool]) -> List<Cell> {
  var layers = List.filled(capacity / drops_per_layer + 1, List<Cell>())
  for cell in 0..cell_count {
    if is_gold[cell] { layers[gold[cell] / drops_per_layer].push(cell) }
  }

  var cells = List<Cell>()
  for layer in layers { cells.extend(layer) }
  cells
}

fn Skeleton.wear_down(edit self) {
  loop {
    size_before = @cells.size
    for cell in @cells {
      if @is_spare(cell) { @has[cell] = false }
    }

    @cells = @cells.filter(cell => @has[cell])
    if @cells.size == size_before { return }
  }
}

// A cell can go if its neighbors still touch each other without it, and it isn't a line's tip.
fn Skeleton.is_spare(self, cell: Cell) -> Bool {
  var runs = 0
  for side in 0..6 {
    if @has[neighbor(cell, side)] and not @has[neighbor(cell, (side + 1) % 6)] { runs += 1 }
  }

  runs == 1 and @neighbor_count(cell) > 1
}

fn Skeleton.neighbor_count(self, cell: Cell) -> Int {
  var count = 0
  for side in 0..6 {
    if @has[neighbor(cell, side)] { count += 1 }
  }

  count
}

// Eats a branch from its tip, and puts it back if it turns out to be longer than a twig.
fn Skeleton.snip_twig(edit self, tip: Cell) {
  var eaten = List<Cell>(), cell = tip
  while @is_tip(cell) and eaten.size <= longest_twig {
    @has[cell] = false
    eaten.push(cell)
    cell = @next_to(cell) else panic("a tip has a neighbor")
  }

  if eaten.size > longest_twig {
    for part in eaten { @has[part] = true }
  }
}

fn Skeleton.next_to(self, cell: Cell) -> Cell? {
  for side in 0..6 {
    if @has[neighbor(cell, side)] { return neighbor(cell, side) }
  }

  none
}

pub fn Skeleton.is_tip(self, cell: Cell) -> Bool { @has[cell] and @neighbor_count(cell) == 1 }

// Three lines often meet in a triangle of junctions, and only the first of those counts.
pub fn Skeleton.is_fork(self, cell: Cell) -> Bool {
  if not @is_junction(cell) { return false }
  for side in 3..6 {
    if @is_junction(neighbor(cell, side)) { return false }
  }

  true
}

fn Skeleton.is_junction(self, cell: Cell) -> Bool { @has[cell] and @neighbor_count(cell) >= 3 }
