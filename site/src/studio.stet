// The film that's being worked on, and all the ways to change it.
import shading { Vec2, vec2 }
import ./cost { Heat }
import ./hand { Hand }
import ./tools { Percent, Tool }
import ./world { World, gentle_heat }

pub const hottest_setting = 160

// A heat that the slider can be set to.
pub type Setting = Heat where it <= hottest_setting

// A piece of work, which the page calls a film. It has all that decides what happens next.
pub data Piece { world: World, heat: Setting = gentle_heat }

pub const out_of_sight: Vec2 = vec2(-99, -99)

pub type Studio {
  pub readonly piece: Piece,
  pub readonly is_paused: Bool,
  pub readonly hand: Hand = Hand(:comb, out_of_sight),
}

pub fn Studio.new(take piece: Piece, is_paused: Bool) -> Studio { Studio { piece, is_paused } }

pub fn Studio.set_paused(edit self, is_paused: Bool) {
  claim identical(self, Studio { ..old self, is_paused })

  @is_paused = is_paused
}

// Takes one step at the heat that's set, unless time is stopped.
pub fn Studio.step(edit self) {
  claim if @is_paused {
    identical(self, old self)
  } else {
    World.step.calls.size == 1 and @piece.world.plate.oven == @piece.heat
  }

  claim @piece.heat == old @piece.heat and @is_paused == old @is_paused

  if not @is_paused { @piece.world.step(@piece.heat) }
}

pub fn Studio.set_heat(edit self, heat: Setting) {
  claim identical(@piece, Piece { ..old @piece, heat })

  @piece.heat = heat
}

pub fn Studio.choose(edit self, tool: Tool, paint: Percent) {
  (@hand.dab.tool, @hand.dab.paint) = (tool, paint)
}

pub fn Studio.move_hand(edit self, to: Vec2, is_pressed: Bool) {
  claim @piece.world.differs_only_by(@hand.dab.tool, old @piece.world)
  claim @piece.heat == old @piece.heat
  claim if not is_pressed { identical(@piece, old @piece) }

  @hand.move_to(edit @piece.world, to, is_pressed)
}

// A tool that's held down goes on working, even while time is stopped.
pub fn Studio.rest_hand(edit self) {
  claim @piece.world.differs_only_by(@hand.dab.tool, old @piece.world)
  claim @piece.heat == old @piece.heat
  claim if not @hand.is_pressed { identical(self, old self) }

  @hand.rest(edit @piece.world)
}
