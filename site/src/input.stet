// Decides who holds the tool, and turns what a mouse, a finger or the keys do into requests to move
// the studio's hand. Places here are in pixels.
import browser
import shading { Vec2, vec2 }
import ./dock
import ./lens { Lens }
import ./requests
import ./screen
import ./studio { out_of_sight }

type User = pointer(id: Int) | keyboard

// Who is holding the tool down on the film, if anyone is.
var holder: User? = none

// Where the tool was last aimed, and the window's size at that time.
var aim: Vec2? = none
var window_size = vec2(1, 1)

pub view FilmCanvas() {
  <canvas
    role="application"
    tabindex="0"
    aria-label="A film of gold and ink oils, settling into stripes and dots."
    aria-describedby="keys"
    on.mount={screen.attach(element)}
    on.contextmenu={refuse_long_press(event)}
    on.pointerdown={
      let_go()
      aim_by_pointer(event, event.button == 0)
    }
    on.pointermove={
      if may_use_tool(:pointer(event.id)) {
        aim_by_pointer(event, @holder is not none and is_button_down(event))
      }
    }
    on.pointerup={if may_use_tool(:pointer(event.id)) { aim_by_pointer(event, false) }}
    on.pointercancel={if may_use_tool(:pointer(event.id)) { let_go() }}
    on.pointerleave={if may_use_tool(:pointer(event.id)) { let_go() }}
    on.keydown={press_key(event)}
    on.keyup={if event.key == " " and @holder == :keyboard { aim_by_keys(Vec2.zero(), false) }}
    on.blur={if @holder == :keyboard { let_go() }}
  ></canvas>
}

// There's only one tool, so while one finger or key holds it, the others are ignored.
fn may_use_tool(user: User) -> Bool { @holder is none or @holder == user }

// Ends any stroke, and takes the tool out of sight.
pub fn let_go() {
  @holder = none
  requests.add(:let_go)
  request_move(out_of_sight, false)
}

// The studio has ended the stroke by itself, so whoever was holding the tool has to press again.
pub fn forget_holder() { @holder = none }

fn aim_by_pointer(event: PointerEvent, is_down: Bool) {
  size = vec2(F32(max(event.width, 1.0)), F32(max(event.height, 1.0)))
  aim_at(:pointer(event.id), vec2(F32(event.x), F32(event.y)), size, is_down)
}

// Whether the main button is down. The page may never have heard it let go.
fn is_button_down(event: PointerEvent) -> Bool {
  browser.event_of(event.handle)?.as<browser.MouseEvent>() is some(mouse) and mouse.buttons % 2 == 1
}

// A finger or a pen that rests on the film is using its tool, and isn't asking for the menu.
fn refuse_long_press(event: PointerEvent) {
  if not event.touch and not event.pen { return }
  event.prevent_default()
  event.stop_propagation()
}

fn press_key(event: KeyEvent) {
  if event.alt or event.ctrl or event.meta { return }
  if event.key == " " {
    if not event.repeat {
      let_go()
      aim_by_keys(Vec2.zero(), true)
    }
  } else {
    way = way_of(event.key) else return
    if may_use_tool(:keyboard) { aim_by_keys(way, @holder is not none) }
  }

  event.prevent_default()
}

// How many pixels an arrow key moves the tool.
table way_of(key: Str) -> Vec2? {
  "ArrowLeft"  => vec2(-8, 0)
  "ArrowRight" => vec2(8, 0)
  "ArrowUp"    => vec2(0, -8)
  "ArrowDown"  => vec2(0, 8)
  else         => none
}

// The keys go on from wherever the tool was, or else from the middle, and keep it in the window.
fn aim_by_keys(way: Vec2, is_down: Bool) {
  (width, height) = Window.size()
  size = vec2(F32(max(width, 1)), F32(max(height, 1)))
  to = (@aim else size / 2) + way
  aim_at(:keyboard, vec2(to.x.clamp(0, size.x), to.y.clamp(0, size.y)), size, is_down)
}

fn aim_at(user: User, to: Vec2, size: Vec2, is_down: Bool) {
  // When the window changes, the film jumps under the tool, and that isn't a stroke. It's still
  // the same press.
  if size != @window_size { request_move(out_of_sight, false) }
  if not is_down { requests.add(:let_go) }
  (@aim, @window_size) = (to, size)
  @holder = if is_down { user } else { none }
  request_move(Lens(size.x / size.y).on_film(to / size), is_down)
}

// While the film can't be seen, the hand moves but doesn't press.
fn request_move(on_film: Vec2, is_pressed: Bool) {
  requests.add(:move_hand(dock.tool, on_film, is_pressed and screen.is_shown))
}
