// Everything that changes as time passes.
import ./cost { Heat, half_full, max_heat }
import ./film { Film }
import ./plate { Plate }
import ./sweeper { Sweeper }

// Warm enough for forks and loose ends to wander, and too cool to make new ones.
pub const gentle_heat: Heat = 48

pub type World { pub readonly film: Film, pub readonly plate: Plate, sweeper: Sweeper }

pub fn World.new(seed: u32) -> World {
  var world = World { film: Film(half_full), plate: Plate(0), sweeper: Sweeper(seed) }

  // A flash of heat upsets the perfect mixture, and a chill then starts it separating.
  for _ in 0..4 { world.step(max_heat) }
  for _ in 0..60 { world.step(0) }
  world
}

// Moves the world on by a sixtieth of a second.
pub fn World.step(edit self, oven: Heat) {
  claim @film.total_gold() == old @film.total_gold() and @film.total_ink() == old @film.total_ink()
  claim @film.has_posts_of(old @film)

  @plate.oven = oven
  @sweeper.sweep(edit @film, @plate)
}
