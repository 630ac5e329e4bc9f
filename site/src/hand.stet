// A hand that holds a tool over the film, and turns its movements into evenly spaced dabs.
import shading { Vec2, vec2 }
import ./tools { Dab, Tool }
import ./world { World }

const dab_spacing: F32 = 1

// The comb points along a string of this length that it trails, so a shaky hand combs smoothly.
const string_length: F32 = 7

// `tail` is the far end of that string.
pub data Hand { dab: Dab, is_pressed: Bool = false, tail: Vec2 = vec2(0, 0) }

pub fn Hand.new(tool: Tool, at: Vec2) -> Hand { Hand { dab: Dab { tool, at } } }

pub fn Hand.move_to(edit self, edit world: World, to: Vec2, is_pressed: Bool) {
  claim @is_pressed == is_pressed and @holds(old @dab)
  claim world.differs_only_by(@dab.tool, old world)
  claim before World.touch(_, dab) {
    dab.tool == (old @dab).tool and dab.paint == (old @dab).paint
  }

  claim if old world.sketch.is_blank() and not (old @dab).is_on_paused_film {
    world.sketch.is_blank()
  }

  // Hovering or letting go changes nothing.
  claim if not is_pressed { identical(world, old world) }

  // A new press is one dab, just where it lands, with no stroke from where the hand was before.
  claim if is_pressed and not old @is_pressed {
    identical(@dab.at, to) and (@dab.tool == :comb or world.shows_dab(@dab, old world))
  }

  if @is_pressed and is_pressed {
    dabs = ((to - @dab.at).length() / dab_spacing).to_int_clamped(0, 1000)
    for _ in 0..dabs {
      @advance_toward(to)
      world.touch(@dab)
    }
  } else {
    (@dab.at, @tail, @is_pressed) = (to, to, is_pressed)
    @rest(edit world)
  }
}

spec fn Hand.holds(self, dab: Dab) -> Bool { @dab.tool == dab.tool and @dab.paint == dab.paint }

fn Hand.advance_toward(edit self, to: Vec2) {
  @dab.at += (to - @dab.at).normalize_or_zero() * dab_spacing
  @dab.heading = (@dab.at - @tail).normalize() else @dab.heading
  @tail = @dab.at - @dab.heading * min((@dab.at - @tail).length(), string_length)
}

// A tool that's held down goes on working, except for the comb, which has to move.
pub fn Hand.rest(self, edit world: World) {
  claim world.differs_only_by(@dab.tool, old world)
  claim if @is_pressed and @dab.tool != :comb {
    world.shows_dab(@dab, old world)
  } else {
    identical(world, old world)
  }

  if @is_pressed and @dab.tool != :comb { world.touch(@dab) }
}
