// The plate that the film lies on, which can heat each cell and attract either oil to it.
import ./cost { Heat, Lure }
import ./lattice { Cell, cell_count }

// `oven` heats the whole plate evenly.
pub type Plate { pub oven: Heat, lures: List<Lure> } where lures.size == cell_count

pub fn Plate.new(oven: Heat) -> Plate { Plate { oven, lures: List.filled(cell_count, 0) } }

pub inline fn Plate.heat(self, _: Cell) -> Heat { @oven }

pub inline fn Plate.lure(self, cell: Cell) -> Lure { @lures[cell] }

pub spec fn Plate.is_cold(self) -> Bool {
  every cell in 0..cell_count { @heat(cell) == 0 }
}
