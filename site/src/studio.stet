// The film that's being worked on, and all the ways to change it.
import bytes { Bytes }
import shading { Vec2, vec2 }
import ./cost { Heat }
import ./hand { Hand }
import ./history { History }
import ./tools { Percent, Tool }
import ./world { World, gentle_heat }

pub const hottest_setting = 160

// A heat that the slider can be set to.
pub type Setting = Heat where it <= hottest_setting

// A piece of work, which the page calls a film. It has all that decides what happens next.
pub data Piece { world: World, heat: Setting = gentle_heat }
pub Piece is Bytes { is_saved = true }

pub const out_of_sight: Vec2 = vec2(-99, -99)

// `is_in_stroke` lasts from a press's first dab until it's let go, and the hand may be lifted
// meanwhile. `heat_set_at` is none unless the last thing done was a change of heat.
pub type Studio {
  pub readonly piece: Piece,
  pub readonly is_paused: Bool,
  pub readonly hand: Hand = Hand(:comb, out_of_sight),
  pub readonly history: History<Piece> = History(),
  pub readonly is_in_stroke: Bool = false,
  heat_set_at: MonotonicTime? = none,
}
  // No tool works outside an action.
  claim @is_in_stroke or not @hand.is_pressed

pub fn Studio.new(take piece: Piece, is_paused: Bool) -> Studio {
  claim identical(result.piece, piece) and result.is_paused == is_paused
  claim result.history.done.is_empty() and result.history.undone.is_empty()

  Studio { piece, is_paused }
}

pub fn Studio.set_paused(edit self, is_paused: Bool) {
  claim identical(self, Studio { ..old self, is_paused })

  @is_paused = is_paused
}

// Takes one step at the heat that's set, unless time is stopped.
pub fn Studio.step(edit self) {
  claim if @is_paused {
    identical(self, old self)
  } else {
    World.step.calls.size == 1 and @piece.world.plate.oven == @piece.heat
  }

  claim @piece.heat == old @piece.heat and identical(self, Studio { ..old self, piece: @piece })

  if not @is_paused { @piece.world.step(@piece.heat) }
}

// Undo would now bring back the earlier piece.
spec fn Studio.has_begun_action(self, earlier: Studio) -> Bool {
  @history.has_recorded(earlier.piece, earlier.history)
}

fn Studio.begin_action(edit self) {
  @history.record(@piece)
  @heat_set_at = none
}

pub fn Studio.set_heat(edit self, heat: Setting, now: MonotonicTime) {
  spec is_change = heat != old @piece.heat
  spec is_same_action = old @heat_set_at is some(last) and now - last < 1s

  claim identical(@piece, Piece { ..old @piece, heat }) and @is_paused == old @is_paused
  claim if is_change { @heat_set_at == now }
  claim if is_change and not is_same_action {
    @has_begun_action(old self)
  } else {
    identical(@history, old @history)
  }

  if heat == @piece.heat { return }
  goes_on = @heat_set_at is some(then) and now - then < 1s
  if not goes_on { @begin_action() }
  (@piece.heat, @heat_set_at) = (heat, now)
}

pub fn Studio.choose(edit self, tool: Tool, paint: Percent) {
  claim @has_work_of(old self)

  (@hand.dab.tool, @hand.dab.paint) = (tool, paint)
}

pub fn Studio.move_hand(edit self, to: Vec2, is_pressed: Bool) {
  claim @piece.world.differs_only_by(@hand.dab.tool, old @piece.world)
  claim @piece.heat == old @piece.heat and @is_paused == old @is_paused
  claim if not is_pressed { identical(@piece, old @piece) }
  claim if not @is_paused and old @piece.world.sketch.is_blank() { @piece.world.sketch.is_blank() }

  // A press is one action, from its first dab until it's let go.
  claim @is_in_stroke == (is_pressed or old @is_in_stroke)
  claim if is_pressed and not old @is_in_stroke {
    @has_begun_action(old self) and @heat_set_at is none
  } else {
    identical(@history, old @history)
  }

  if is_pressed and not @is_in_stroke {
    @begin_action()
    @is_in_stroke = true
  }

  @hand.dab.is_on_paused_film = @is_paused
  @hand.move_to(edit @piece.world, to, is_pressed)
}

// Ends the press, so that the next is an action of its own.
pub fn Studio.let_go(edit self) {
  claim @has_work_of(old self) and not @is_in_stroke

  (@hand.is_pressed, @is_in_stroke) = (false, false)
}

spec fn Studio.has_work_of(self, earlier: Studio) -> Bool {
  identical(@piece, earlier.piece)
    and identical(@history, earlier.history)
    and @is_paused == earlier.is_paused
}

// A tool that's held down goes on working, even while time is stopped.
pub fn Studio.rest_hand(edit self) {
  claim @piece.world.differs_only_by(@hand.dab.tool, old @piece.world)
  claim @piece.heat == old @piece.heat and identical(self, Studio { ..old self, piece: @piece })
  claim if not @hand.is_pressed { identical(self, old self) }

  @hand.rest(edit @piece.world)
}

// Puts another piece in this one's place, as an action that can be undone.
pub fn Studio.bring_in(edit self, take piece: Piece, is_paused: Bool) {
  claim identical(@piece, piece) and @is_paused == is_paused
  claim @has_begun_action(old self) and @is_between_actions()

  @begin_action()
  (@piece, @is_paused) = (piece, is_paused)
  @end_action()
}

pub fn Studio.undo(edit self) {
  claim @is_paused == old @is_paused
  claim if (old @history).done.is_empty() {
    identical(self, old self)
  } else {
    @history.has_undone(@piece, old @history, old @piece) and @is_between_actions()
  }

  if @history.undo(edit @piece) { @end_action() }
}

pub fn Studio.redo(edit self) {
  claim @is_paused == old @is_paused
  claim if (old @history).undone.is_empty() {
    identical(self, old self)
  } else {
    @history.has_redone(@piece, old @history) and @is_between_actions()
  }

  if @history.redo(edit @piece) { @end_action() }
}

// Nothing that was being done to one piece goes on to the piece that replaces it.
fn Studio.end_action(edit self) {
  @let_go()
  @heat_set_at = none
}

spec fn Studio.is_between_actions(self) -> Bool {
  not @is_in_stroke and not @hand.is_pressed and @heat_set_at is none
}

// Only proofs use these two, since they can't call a function that edits.
fn Studio.after_stroke_and_undo(self, from: Vec2, to: Vec2) -> Studio {
  var studio = self
  studio.let_go()
  studio.move_hand(from, true)
  studio.step()
  studio.move_hand(to, true)
  studio.undo()
  studio
}

fn Studio.after_undo_and_redo(self) -> Studio {
  var studio = self
  studio.undo()
  studio.step()
  studio.redo()
  studio
}

// Neither a stray stroke nor a stray Undo can spoil a film, though time goes on meanwhile.
pub proof fn slips_can_be_taken_back(studio: Studio, from: Vec2, to: Vec2) {
  claim if studio.after_stroke_and_undo(from, to) returns after {
    identical(after.piece, studio.piece)
  }

  claim if studio.after_undo_and_redo() returns after {
    studio.history.done.is_empty() or identical(after.piece, studio.piece)
  }
}
