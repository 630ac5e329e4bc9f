// Everything that changes as time passes.
import ./cost { Heat, half_full, max_heat }
import ./film { Film }
import ./flaws { Finder }
import ./lattice { Cell, cell_at }
import ./marks { Marks }
import ./plate { Plate }
import ./sweeper { Sweeper }
import ./tools { Dab }

// Warm enough for forks and loose ends to wander, and too cool to make new ones.
pub const gentle_heat: Heat = 48

// Above this, the stripes dissolve.
pub const melting_heat: Heat = 112

const steps_per_survey = 12

pub type World {
  pub readonly film: Film,
  pub readonly plate: Plate,
  pub readonly marks: Marks = Marks(),
  sweeper: Sweeper,
  finder: Finder = Finder(),
  age: Int = 0,
}

pub fn World.new(seed: u32) -> World {
  var world = World { film: Film(half_full), plate: Plate(0), sweeper: Sweeper(seed) }

  // A flash of heat upsets the perfect mixture, and a chill then starts it separating.
  for _ in 0..4 { world.sweep(max_heat) }
  for _ in 0..60 { world.sweep(0) }
  world
}

// Moves the world on by a sixtieth of a second.
pub fn World.step(edit self, oven: Heat) {
  claim @film.total_gold() == old @film.total_gold() and @film.total_ink() == old @film.total_ink()
  claim @film.has_posts_of(old @film)

  @sweep(oven)
  @plate.fade()
  if @age % steps_per_survey == 0 { @survey() }
  @marks.step()
  @age += 1
}

fn World.sweep(edit self, oven: Heat) {
  @plate.oven = oven
  @sweeper.sweep(edit @film, @plate)
}

fn World.survey(edit self) {
  found = @finder.find(@film.gold)
  @marks.follow(found.filter(flaw => @has_stripes_at(cell_at(flaw.at))))
}

// Only stripes have forks and loose ends.
fn World.has_stripes_at(self, cell: Cell) -> Bool { @plate.heat(cell) < melting_heat }

pub fn World.touch(edit self, dab: Dab) {
  match dab.tool {
    :comb => @plate.comb(dab.at, dab.heading, dab.tool.radius)
    :warm => @plate.warm(dab.at, dab.tool.radius)
  }
}
