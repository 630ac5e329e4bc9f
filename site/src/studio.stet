// The film that's being worked on, and all the ways to change it.
import bytes { Bytes }
import shading { Vec2, vec2 }
import ./cost { Heat }
import ./hand { Hand }
import ./history { History }
import ./tools { Percent, Tool }
import ./world { World, gentle_heat }

pub const hottest_setting = 160

// A heat that the slider can be set to.
pub type Setting = Heat where it <= hottest_setting

// A piece of work, which the page calls a film. It has all that decides what happens next.
pub data Piece { world: World, heat: Setting = gentle_heat }
pub Piece is Bytes { is_saved = true }

pub const out_of_sight: Vec2 = vec2(-99, -99)

// `is_in_stroke` lasts from a press's first dab until it's let go, and the hand may be lifted
// meanwhile. `heat_set_at` is none unless the last thing done was a change of heat.
pub type Studio {
  pub readonly piece: Piece,
  pub readonly is_paused: Bool,
  pub readonly hand: Hand = Hand(:comb, out_of_sight),
  pub readonly history: History<Piece> = History(),
  pub readonly is_in_stroke: Bool = false,
  heat_set_at: MonotonicTime? = none,
}
  // No tool works outside an action.
  claim @is_in_stroke or not @hand.is_pressed

pub fn Studio.new(take piece: Piece, is_paused: Bool) -> Studio { Studio { piece, is_paused } }

pub fn Studio.set_paused(edit self, is_paused: Bool) {
  claim identical(self, Studio { ..old self, is_paused })

  @is_paused = is_paused
}

// Takes one step at the heat that's set, unless time is stopped.
pub fn Studio.step(edit self) {
  claim if @is_paused {
    identical(self, old self)
  } else {
    World.step.calls.size == 1 and @piece.world.plate.oven == @piece.heat
  }

  claim @piece.heat == old @piece.heat and identical(self, Studio { ..old self, piece: @piece })

  if not @is_paused { @piece.world.step(@piece.heat) }
}

fn Studio.begin_action(edit self) {
  @history.record(@piece)
  @heat_set_at = none
}

pub fn Studio.set_heat(edit self, heat: Setting, now: MonotonicTime) {
  claim identical(@piece, Piece { ..old @piece, heat })

  if heat == @piece.heat { return }
  goes_on = @heat_set_at is some(then) and now - then < 1s
  if not goes_on { @begin_action() }
  (@piece.heat, @heat_set_at) = (heat, now)
}

pub fn Studio.choose(edit self, tool: Tool, paint: Percent) {
  (@hand.dab.tool, @hand.dab.paint) = (tool, paint)
}

pub fn Studio.move_hand(edit self, to: Vec2, is_pressed: Bool) {
  claim @piece.world.differs_only_by(@hand.dab.tool, old @piece.world)
  claim @piece.heat == old @piece.heat
  claim if not is_pressed { identical(@piece, old @piece) }

  if is_pressed and not @is_in_stroke {
    @begin_action()
    @is_in_stroke = true
  }

  @hand.move_to(edit @piece.world, to, is_pressed)
}

// Ends the press, so that the next is an action of its own.
pub fn Studio.let_go(edit self) { (@hand.is_pressed, @is_in_stroke) = (false, false) }

// A tool that's held down goes on working, even while time is stopped.
pub fn Studio.rest_hand(edit self) {
  claim @piece.world.differs_only_by(@hand.dab.tool, old @piece.world)
  claim @piece.heat == old @piece.heat
  claim if not @hand.is_pressed { identical(self, old self) }

  @hand.rest(edit @piece.world)
}

// Puts another piece in this one's place, as an action that can be undone.
pub fn Studio.bring_in(edit self, take piece: Piece, is_paused: Bool) {
  @begin_action()
  (@piece, @is_paused) = (piece, is_paused)
  @end_action()
}

pub fn Studio.undo(edit self) {
  if @history.undo(edit @piece) { @end_action() }
}

pub fn Studio.redo(edit self) {
  if @history.redo(edit @piece) { @end_action() }
}

// Nothing that was being done to one piece goes on to the piece that replaces it.
fn Studio.end_action(edit self) {
  @let_go()
  @heat_set_at = none
}
