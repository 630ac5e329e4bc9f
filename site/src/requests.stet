// What the studio has yet to do, in order. Handlers can't change it themselves, since it isn't in a
// var: the checks that a var's lists need would make each step a quarter slower.
import shading { Vec2 }
import ./film { Setting }
import ./toolbar { Command }
import ./tools { Tool }

pub type Request =
  | tick
  | move_hand(tool: Tool, to: Vec2, is_pressed: Bool)
  | let_go
  | set_heat(Setting)
  | command(Command)
  | open(contents: List<u8>)

var queue: List<Request> = []

pub live are_waiting = not @queue.is_empty()

pub fn add(take request: Request) { @queue.push(request) }

pub fn take_all() -> List<Request> { replace(edit @queue, []) }
