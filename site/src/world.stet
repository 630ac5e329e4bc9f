// Everything that changes as time passes, which is all of a film but its Heat setting.
import bytes { Bytes }
import shading { Vec2 }
import ./cost { Drops, Heat, capacity, half_full, is_melting, max_heat, max_lure, melting_heat }
import ./flaws { Finder }
import ./hiding { is_hidden }
import ./lattice { Cell, cell_at, cell_count, cells_within, center_of, is_within }
import ./marks { Marks }
import ./oils { Oils }
import ./plate { Plate, cells_under_comb, coat_radius }
import ./sketch { Sketch, even_share, full_cover }
import ./sweeper { Sweeper }
import ./tools { Dab, Percent, Tool }
import ./whole_cost

// Warm enough for forks and loose ends to wander, and too cool to make new ones.
pub const opening_heat: Heat = 48

const steps_per_survey = 12

pub type World {
  pub readonly oils: Oils,
  pub readonly plate: Plate,
  pub readonly marks: Marks = Marks(),
  sweeper: Sweeper,
  finder: Finder = Finder(),
  pub readonly age: Int = 0,
  pub readonly sketch: Sketch = Sketch(),
}

pub World is Bytes { oils as "film" }

pub fn World.new(seed: u32) -> World {
  var world = World { oils: Oils(half_full), plate: Plate(0), sweeper: Sweeper(seed) }

  // A flash of heat upsets the perfect mixture, and a chill then starts it separating.
  for _ in 0..4 { world.sweep(max_heat) }
  for _ in 0..60 { world.sweep(0) }
  world
}

// Moves the world on by a sixtieth of a second.
pub fn World.step(edit self, heat: Heat) {
  claim @oils.total_gold() == old @oils.total_gold() and @oils.total_ink() == old @oils.total_ink()
  claim @oils.has_posts_of(old @oils) and @plate.has_coats_of(old @plate)
  claim @oils.has_mixtures_of(old @oils)
  claim @sketch.is_blank()
  claim if heat >= melting_heat { @marks.canceled_pairs == old @marks.canceled_pairs }

  // With the heat off and the lamp's warmth gone, the film's cost doesn't rise.
  spec heated = (old @plate).with_heat(heat)
  claim if heat == 0 and (old @plate).has_no_warmth() {
    whole_cost.of(@oils, heated) <= whole_cost.of(old @oils, heated)
  }

  // Every swap is judged at this heat, so that rule holds outside the lamp's patch too.
  claim before Oils.try_swap(_, plate, _, _, _) { identical(plate, heated) }
  claim @plate.heat == heat and @plate.has_cooled_from(old @plate)

  // From here on, the oils themselves follow the grooves.
  @sketch = Sketch()

  // If this waited for the next survey, a film that had just cooled would seem to have no flaws.
  has_crossed_melting = is_melting(heat) != is_melting(@plate.heat)
  @sweep(heat)
  @plate.fade()
  if has_crossed_melting or @age % steps_per_survey == 0 { @survey() }
  @marks.step()
  @age += 1
}

fn World.sweep(edit self, heat: Heat) {
  @plate.heat = heat
  @sweeper.sweep(edit @oils, @plate)
}

fn World.survey(edit self) {
  claim every k, mark in old @marks.all {
    if mark.state != :canceled and @marks.all[k].state == :canceled {
      not is_hidden(@oils, @plate, cell_at(mark.goal))
    }
  }

  // A post counts as gold, or a stripe would seem to fork around the ink that's trapped under one.
  var gold = copy @oils.gold
  for post in @oils.posts() { gold[post] = capacity }
  @marks.follow(@finder.find(gold), at => is_hidden(@oils, @plate, cell_at(at)))
}

// The gold that a cell is drawn with, which is its own unless the sketch covers it.
pub fn World.shown_gold(self, cell: Cell) -> Drops {
  spec trace = @sketch.trace(cell)
  spec lure = Int(@plate.lure(cell))

  claim if @sketch.is_blank() or trace.cover == 0 { result == @oils.gold[cell] }

  // Under the sketch, gold is drawn just where the plate attracts it, whatever the cell holds.
  claim if trace.cover == full_cover and trace.share == even_share {
    (result > half_full) == (lure > 0) and (result < half_full) == (lure < 0)
  }

  // No paint can turn the middle of a sketched stripe into the other oil.
  claim if trace.cover == full_cover and lure.abs() > max_lure / 2 {
    if lure > 0 { result > half_full } else { result < half_full }
  }

  @sketch.trace(cell).shown_gold(@oils.gold[cell], @plate.lure(cell))
}

pub fn World.touch(edit self, dab: Dab) {
  claim @differs_only_by(dab.tool, old self)
  claim @shows_dab(dab, old self)
  claim if (old @sketch).is_blank() {
    @sketch.is_blank() == not (dab.tool == :comb and dab.is_on_paused_film)
  }

  match dab.tool {
    :paint => @paint(cells_within(dab.at, dab.tool.radius), dab.paint)
    :post => @place_post(dab.at)
    :pull => @pull_posts(cells_within(dab.at, dab.tool.radius))
    :comb => {
      cells = cells_under_comb(dab.at, dab.heading, dab.tool.radius)
      @plate.comb(cells, dab.at, dab.heading, dab.tool.radius)
      if dab.is_on_paused_film { @sketch.comb(cells, dab.at, dab.heading, dab.tool.radius) }
    }
    :warm => @plate.warm(dab.at, dab.tool.radius)
  }
}

// All that has changed is this tool's to change, however often it has been used.
pub spec fn World.differs_only_by(self, tool: Tool, earlier: World) -> Bool {
  identical(@marks, earlier.marks)
    and @oils.ties == earlier.oils.ties
    and @plate.heat == earlier.plate.heat
    and (@plate.has_coats_of(earlier.plate) or tool is :post | :pull)
    and (identical(@sketch, earlier.sketch) or tool is :comb | :paint)
    and every cell in 0..cell_count {
      (was_post, is_post) = (earlier.oils.is_post[cell], @oils.is_post[cell])
      added_warmth = Int(@plate.warmth[cell]) - earlier.plate.warmth[cell]
      added_cover = Int(@sketch.trace(cell).cover) - earlier.sketch.trace(cell).cover
      (is_post == was_post or tool == (if is_post { :post } else { :pull }))
        and (@oils.gold[cell] == earlier.oils.gold[cell] or (tool == :paint and not is_post))
        and (added_warmth == 0 or (tool == :warm and added_warmth > 0))
        and (@plate.lure(cell) == earlier.plate.lure(cell) or tool == :comb)
        and (added_cover == 0 or (tool == :comb and added_cover > 0))
    }
}

// The dab has done its job inside its tool's rim, and has left alone all that's outside it.
pub spec fn World.shows_dab(self, dab: Dab, earlier: World) -> Bool {
  (every cell in 0..cell_count {
    is_within(cell, dab.at, dab.tool.radius) or @is_same_at(cell, earlier)
  })
    and match dab.tool {
      :post => every cell in 0..cell_count {
        is_new = cell == cell_at(dab.at) and has_room(earlier.oils, dab.at)
        @oils.is_post[cell] == (earlier.oils.is_post[cell] or is_new)
      }
      :pull => every cell in cells_within(dab.at, dab.tool.radius) { not @oils.is_post[cell] }
      :paint => every cell in cells_within(dab.at, dab.tool.radius) {
        @oils.is_post[cell] or @oils.is_painted(cell, capacity * dab.paint / 100)
      }
      :comb | :warm => true
    }
}

spec fn World.is_same_at(self, cell: Cell, earlier: World) -> Bool {
  @oils.gold[cell] == earlier.oils.gold[cell]
    and @oils.is_post[cell] == earlier.oils.is_post[cell]
    and @plate.warmth[cell] == earlier.plate.warmth[cell]
    and @plate.lure(cell) == earlier.plate.lure(cell)
    and @sketch.trace(cell) == earlier.sketch.trace(cell)
}

// The place is on the film, and no post is near enough for their coats to touch.
spec fn has_room(oils: Oils, at: Vec2) -> Bool {
  is_within(cell_at(at), at, 1)
    and every near in cells_within(center_of(cell_at(at)), coat_radius * 2) {
      not oils.is_post[near]
    }
}

fn World.paint(edit self, cells: [Cell], percent: Percent) {
  claim @oils.is_post == old @oils.is_post
  claim every cell in cells {
    @oils.is_post[cell] or @oils.is_painted(cell, capacity * percent / 100)
  }

  for cell in cells { @oils.paint(cell, Drops(capacity * percent / 100)) }
  @sketch.paint(cells, percent)
}

// Does nothing off the film, or too near another post.
fn World.place_post(edit self, at: Vec2) {
  cell = cell_at(at)
  is_on_film = (center_of(cell) - at).length() <= 1
  if not is_on_film { return }
  if cells_within(center_of(cell), coat_radius * 2).any(near => @oils.is_post[near]) { return }
  @oils.set_post(cell, true)
  @plate.set_coat(cell, true)
}

fn World.pull_posts(edit self, cells: [Cell]) {
  claim @oils.gold == old @oils.gold

  for cell in cells {
    if not @oils.is_post[cell] { continue }
    @oils.set_post(cell, false)
    @plate.set_coat(cell, false)
  }
}

// Only proofs use these two, since they can't call a function that edits.
fn World.after_step(self, heat: Heat) -> World {
  var world = self
  world.step(heat)
  world
}

fn World.after_dab(self, dab: Dab) -> World {
  var world = self
  world.touch(dab)
  world
}

spec fn World.unsketched(self) -> World { World { ..self, sketch: Sketch() } }

// A sketch is only a drawing. The film plays, and is combed, just as if there had been none.
pub proof fn sketch_changes_nothing(world: World, dab: Dab, heat: Heat) {
  claim if world.after_step(heat) returns sketched {
    if world.unsketched().after_step(heat) returns plain { identical(sketched, plain) }
  }

  claim if dab.tool == :comb and world.after_dab(dab) returns sketched {
    if world.unsketched().after_dab(Dab { ..dab, is_on_paused_film: false }) returns plain {
      identical(sketched.unsketched(), plain)
    }
  }
}
