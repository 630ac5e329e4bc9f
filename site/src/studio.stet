// The film that's being worked on, and all the ways to change it.
import shading { Vec2, vec2 }
import ./film { Film, Setting }
import ./hand { Hand }
import ./history { History }
import ./tools { Percent, Tool }
import ./world { World }

pub const out_of_sight: Vec2 = vec2(-99, -99)

// `is_in_stroke` lasts from a press's first dab until it's let go, and the hand may be lifted
// meanwhile. `heat_set_at` is none unless the last thing done was a change of heat.
pub type Studio {
  pub readonly film: Film,
  pub readonly is_paused: Bool,
  pub readonly hand: Hand = Hand(:comb, out_of_sight),
  pub readonly history: History<Film> = History(),
  pub readonly is_in_stroke: Bool = false,
  heat_set_at: MonotonicTime? = none,
}
  // No tool works outside an action.
  claim @is_in_stroke or not @hand.is_pressed

pub fn Studio.new(take film: Film, is_paused: Bool) -> Studio {
  claim identical(result.film, film) and result.is_paused == is_paused
  claim result.history.done.is_empty() and result.history.undone.is_empty()

  Studio { film, is_paused }
}

pub fn Studio.set_paused(edit self, is_paused: Bool) {
  claim identical(self, Studio { ..old self, is_paused })

  @is_paused = is_paused
}

// Takes one step at the heat that's set, unless time is stopped.
pub fn Studio.step(edit self) {
  claim if @is_paused {
    identical(self, old self)
  } else {
    World.step.calls.size == 1 and @film.world.plate.heat == @film.heat
  }

  claim @film.heat == old @film.heat and identical(self, Studio { ..old self, film: @film })

  if not @is_paused { @film.world.step(@film.heat) }
}

// Undo would now bring back the earlier film.
spec fn Studio.has_begun_action(self, earlier: Studio) -> Bool {
  @history.has_recorded(earlier.film, earlier.history)
}

fn Studio.begin_action(edit self) {
  @history.record(@film)
  @heat_set_at = none
}

pub fn Studio.set_heat(edit self, heat: Setting, now: MonotonicTime) {
  spec is_change = heat != old @film.heat
  spec is_same_action = old @heat_set_at is some(last) and now - last < 1s

  claim identical(@film, Film { ..old @film, heat }) and @is_paused == old @is_paused
  claim if is_change { @heat_set_at == now }
  claim if is_change and not is_same_action {
    @has_begun_action(old self)
  } else {
    identical(@history, old @history)
  }

  if heat == @film.heat { return }
  goes_on = @heat_set_at is some(then) and now - then < 1s
  if not goes_on { @begin_action() }
  (@film.heat, @heat_set_at) = (heat, now)
}

pub fn Studio.choose(edit self, tool: Tool, paint: Percent) {
  claim @has_work_of(old self)

  (@hand.dab.tool, @hand.dab.paint) = (tool, paint)
}

pub fn Studio.move_hand(edit self, to: Vec2, is_pressed: Bool) {
  claim @film.world.differs_only_by(@hand.dab.tool, old @film.world)
  claim @film.heat == old @film.heat and @is_paused == old @is_paused
  claim if not is_pressed { identical(@film, old @film) }
  claim if not @is_paused and old @film.world.sketch.is_blank() { @film.world.sketch.is_blank() }

  // A press is one action, from its first dab until it's let go.
  claim @is_in_stroke == (is_pressed or old @is_in_stroke)
  claim if is_pressed and not old @is_in_stroke {
    @has_begun_action(old self) and @heat_set_at is none
  } else {
    identical(@history, old @history)
  }

  if is_pressed and not @is_in_stroke {
    @begin_action()
    @is_in_stroke = true
  }

  @hand.dab.is_on_paused_film = @is_paused
  @hand.move_to(edit @film.world, to, is_pressed)
}

// Ends the press, so that the next is an action of its own.
pub fn Studio.let_go(edit self) {
  claim @has_work_of(old self) and not @is_in_stroke

  (@hand.is_pressed, @is_in_stroke) = (false, false)
}

spec fn Studio.has_work_of(self, earlier: Studio) -> Bool {
  identical(@film, earlier.film)
    and identical(@history, earlier.history)
    and @is_paused == earlier.is_paused
}

// A tool that's held down goes on working, even while time is stopped.
pub fn Studio.rest_hand(edit self) {
  claim @film.world.differs_only_by(@hand.dab.tool, old @film.world)
  claim @film.heat == old @film.heat and identical(self, Studio { ..old self, film: @film })
  claim if not @hand.is_pressed { identical(self, old self) }

  @hand.rest(edit @film.world)
}

// Puts another film in this one's place, as an action that can be undone.
pub fn Studio.bring_in(edit self, take film: Film, is_paused: Bool) {
  claim identical(@film, film) and @is_paused == is_paused
  claim @has_begun_action(old self) and @is_between_actions()

  @begin_action()
  (@film, @is_paused) = (film, is_paused)
  @end_action()
}

pub fn Studio.undo(edit self) {
  claim @is_paused == old @is_paused
  claim if (old @history).done.is_empty() {
    identical(self, old self)
  } else {
    @history.has_undone(@film, old @history, old @film) and @is_between_actions()
  }

  if @history.undo(edit @film) { @end_action() }
}

pub fn Studio.redo(edit self) {
  claim @is_paused == old @is_paused
  claim if (old @history).undone.is_empty() {
    identical(self, old self)
  } else {
    @history.has_redone(@film, old @history) and @is_between_actions()
  }

  if @history.redo(edit @film) { @end_action() }
}

// Nothing that was being done to one film goes on to the film that replaces it.
fn Studio.end_action(edit self) {
  @let_go()
  @heat_set_at = none
}

spec fn Studio.is_between_actions(self) -> Bool {
  not @is_in_stroke and not @hand.is_pressed and @heat_set_at is none
}

// Only proofs use these two, since they can't call a function that edits.
fn Studio.after_stroke_and_undo(self, from: Vec2, to: Vec2) -> Studio {
  var studio = self
  studio.let_go()
  studio.move_hand(from, true)
  studio.step()
  studio.move_hand(to, true)
  studio.undo()
  studio
}

fn Studio.after_undo_and_redo(self) -> Studio {
  var studio = self
  studio.undo()
  studio.step()
  studio.redo()
  studio
}

// Neither a stray stroke nor a stray Undo can spoil a film, though time goes on meanwhile.
pub proof fn slips_can_be_taken_back(studio: Studio, from: Vec2, to: Vec2) {
  claim if studio.after_stroke_and_undo(from, to) returns after {
    identical(after.film, studio.film)
  }

  claim if studio.after_undo_and_redo() returns after {
    studio.history.done.is_empty() or identical(after.film, studio.film)
  }
}
