// Who holds the tool and where it goes, by mouse, finger or keys.
import test_tabs { BrowserTab, TestColor, css, wait }
import ./lattice { center_of }
import ./page_helpers {
  canvas, open_page, open_unmarked, post_count, posts_among, posts_in_row, saved_film, stand_back,
  stroke,
}
import ./tools { Tool }

with test_tabs

test "two fingers get no fence between them" {
  set_time_limit(120s)
  tab = open_unmarked("Post")
  tab.finger_down(canvas, 100.0, 180.0)
  tab.finger_down(canvas, 200.0, 180.0, finger: 2)
  tab.finger_move(canvas, 90.0, 180.0)
  tab.finger_up()

  // The finger that came last has the tool, and keeps it when the other lifts.
  tab.finger_move(canvas, 260.0, 180.0, finger: 2)
  tab.finger_up(finger: 2)
  expect posts_in_row(tab, 110, 190, 180) == []
  expect posts_among(tab, [(100, 180), (200, 180)]).size == 2
  expect posts_in_row(tab, 230, 260, 180).size >= 3
}

test "only a press of the main button uses the tool, and an interrupted touch ends" {
  set_time_limit(120s)
  tab = open_unmarked("Post")
  tab.point_at(canvas, 100.0, 180.0)
  tab.right_click(canvas)
  stroke(tab, [(140.0, 180.0)])
  tab.point_at(canvas, 180.0, 180.0)
  wait(50ms)
  tab.finger_down(canvas, 220.0, 180.0)
  tab.cancel_touch()
  tab.point_at(canvas, 260.0, 180.0)
  wait(50ms)

  // If that finger still had the tool, it would now pull its own post out.
  tab.click("Pull")
  wait(50ms)
  visited = [(100, 180), (140, 180), (180, 180), (220, 180), (260, 180)]
  expect posts_among(tab, visited) == [(140, 180), (220, 180)]
}

test "turning the screen under a finger lays no fence" {
  set_time_limit(120s)
  tab = open_unmarked("Post")
  tab.point_at(canvas, 300.0, 150.0)
  tab.pointer_down()
  wait(50ms)
  tab.resize(367, 610)
  wait(50ms)
  tab.point_at(canvas, 301.0, 150.0)
  tab.pointer_up()

  // The film now lies on its side, so the first post is at (150, 300).
  expect posts_in_row(tab, 210, 240, 225) == []
  expect posts_among(tab, [(150, 300), (301, 150)]).size == 2
}

// The pixel at which a window of this size shows a place on the film.
fn pixel_of(at: Vec2, window: Vec2) -> Vec2 {
  lens = Lens(window.x / window.y)
  (lens.turn(at) - lens.camera.top_left) / lens.camera.size * window
}

test "however the window changes during a press, posts go only where the pointer has been" {
  set_time_limit(120s)

  // It turns, narrows, widens or grows, with or without a frame before and after.
  (width, height, pause) =
    each((367, 610, 0ms), (400, 380, 50ms), (900, 367, 0ms), (915, 550, 50ms))
  tab = open_unmarked("Post")
  tab.point_at(canvas, 300.0, 100.0)
  tab.pointer_down()
  wait(pause)
  tab.resize(width, height)
  wait(pause)
  tab.point_at(canvas, 301.0, 100.0)
  tab.pointer_up()

  (first, second) = (pixel_of(vec2(150, 50), vec2(F32(width), F32(height))), vec2(301, 100))
  line = List
    .filled_by(31, k => first.mix(second, F32(k) / 30))
    .map(at => (at.x.to_int_clamped(), at.y.to_int_clamped()))
  expect posts_among(tab, line[5..=25]) == []
  expect posts_among(tab, [line[0], line[30]]).size == 2
}

test "a post can be placed with the keyboard alone" {
  set_time_limit(120s)
  tab = open_unmarked("Post")

  // From Post, this goes back past three other tools to the film.
  for _ in 0..4 { tab.press("shift+tab") }
  for key in ["right", "right", "up", "space", "left"] { tab.press(key) }
  expect posts_among(tab, [(305, 183), (321, 175)]) == [(321, 175)]
}

// In the large window there's a post within 3 pixels of each of these, and no other.
fn expect_posts_near(tab: BrowserTab, pixels: [Vec2]) {
  posts = saved_film(tab).world.oils.posts().map(post => pixel_of(center_of(post), vec2(1100, 680)))
  expect posts.size == pixels.size
  for k, pixel in pixels { expect (posts[k] - pixel).length() <= 3 }
}

test "the arrows stop at the window's edge, and do nothing with Ctrl, Alt or Cmd" {
  set_time_limit(300s)
  tab = open_page("/?seed=7", :large)
  tab.click("Pause")
  tab.click("Post")
  tab.focus(canvas)
  for _ in 0..100 { tab.press("left") }
  for _ in 0..10 { tab.press("right") }
  tab.press("space")
  expect_posts_near(tab, [vec2(80, 340)])

  for modifier in ["ctrl", "alt", "meta"] {
    for _ in 0..5 { tab.press_in(canvas, "{modifier}+down") }
  }

  tab.press("space")
  expect_posts_near(tab, [vec2(80, 340)])

  for _ in 0..5 { tab.press_in(canvas, "down") }
  tab.press("space")
  expect_posts_near(tab, [vec2(80, 340), vec2(80, 380)])
}

// Makes a short, crooked stroke from a post in the middle, and returns the colors along it.
fn colors_after_stroke(tool: Tool, by_keys: Bool) -> List<TestColor> {
  tab = open_unmarked("Post")
  stroke(tab, [(305.0, 183.0)])
  tab.click(tool.label)
  if by_keys {
    tab.focus(canvas)
    tab.key_down("space")
    for key in ["right", "up", "right", "down", "left"] {
      tab.press(key)
      wait(50ms)
    }

    tab.key_up("space")
  } else {
    tab.point_at(canvas, 305.0, 183.0)
    tab.pointer_down()
    for (x, y) in [(313, 183), (313, 175), (321, 175), (321, 183), (313, 183)] {
      tab.point_at(canvas, F64(x), F64(y))
      wait(50ms)
    }

    tab.pointer_up()
  }

  // The keys leave the tool in sight, so the pointer takes it away.
  wait(200ms)
  tab.hover(canvas)
  stand_back(tab)
  colors = List.filled_by(12, k => tab.color_at(canvas, 305.5 + F64(k) * 4, 183.5 - F64(k)))
  tab.close()
  colors
}

test "every tool does the same for the arrows and Space as for the pointer" {
  set_time_limit(300s)
  tool = each(Tool.all)
  expect colors_after_stroke(tool, true) == colors_after_stroke(tool, false)
}

test "Space is let go when the focus leaves the film, and the mouse can't drag it meanwhile" {
  set_time_limit(120s)
  tab = open_unmarked("Post")
  tab.focus(canvas)
  tab.key_down("space")
  tab.point_at(canvas, 400.0, 183.0)
  wait(50ms)
  tab.focus("Pull")
  tab.key_up("space")

  // If Space still had the tool, it would now pull its own post out.
  tab.click("Pull")
  wait(50ms)
  expect posts_among(tab, [(305, 183)]).size == 1 and posts_in_row(tab, 360, 400, 183) == []
}

// A step can't lose a release, so the button is still down here, and the page isn't told.
fn open_menu(tab: BrowserTab) { tab.fire_event(canvas, "contextmenu") }

test "a pointer lays no fence after the browser's menu has opened" {
  set_time_limit(120s)
  tab = open_unmarked("Post")
  tab.point_at(canvas, 300.0, 150.0)
  tab.pointer_down()
  open_menu(tab)
  tab.point_at(canvas, 500.0, 150.0)
  wait(50ms)
  tab.pointer_up()
  expect posts_in_row(tab, 308, 500, 150) == []
  expect posts_among(tab, [(300, 150), (500, 150)]) == [(300, 150)]

  stroke(tab, [(500.0, 150.0)])
  expect posts_in_row(tab, 308, 492, 150) == []
  expect posts_among(tab, [(300, 150), (500, 150)]).size == 2
}

type Device = mouse | finger | space

// Holds the tool down, 265 pixels from the left.
fn hold(tab: BrowserTab, device: Device, y: F64) {
  tab.point_at(canvas, 265.0, y)
  match device {
    :mouse => tab.pointer_down()
    :finger => tab.finger_down(canvas, 265.0, y)
    :space => {
      tab.focus(canvas)
      tab.key_down("space")
    }
  }
}

// Moves it 40 pixels to the right, which takes it to `x`.
fn slide(tab: BrowserTab, device: Device, x: F64, y: F64) {
  match device {
    :mouse => tab.point_at(canvas, x, y)
    :finger => tab.finger_move(canvas, x, y)
    :space => for _ in 0..5 {
      tab.key_repeat("space")
      tab.press("right")
    }
  }
}

fn release(tab: BrowserTab, device: Device) {
  match device {
    :mouse => tab.pointer_up()
    :finger => tab.finger_up()
    :space => tab.key_up("space")
  }
}

// Makes a stroke with each tool, on a row of its own, and returns the colors along those rows.
fn colors_after_strokes(device: Device, ends_by_menu: Bool) -> List<TestColor> {
  tab = open_unmarked("Post")

  // Every wait is now a whole number of frames, so each tab takes its steps at the same times.
  tab.set_frame_rate(20)
  rows = [40.0, 100.0, 160.0, 210.0, 250.0]

  // This gives Pull something to pull.
  stroke(tab, [(265.0, 250.0), (345.0, 250.0)])
  for k, tool in Tool.all {
    tab.click(tool.label)
    hold(tab, device, rows[k])
    wait(50ms)
    slide(tab, device, 305.0, rows[k])
    if ends_by_menu {
      open_menu(tab)
      slide(tab, device, 345.0, rows[k])
    } else {
      release(tab, device)
    }

    wait(100ms)
    if ends_by_menu { release(tab, device) }
  }

  tab.hover(canvas)
  stand_back(tab)
  colors = List.filled_by(50, k => tab.color_at(canvas, 260.5 + F64(k / 5) * 9, rows[k % 5] + 0.5))
  tab.close()
  colors
}

test "the browser's menu ends a stroke just as letting go does, whatever holds whichever tool" {
  set_time_limit(300s)
  device = each(Device.all)
  expect colors_after_strokes(device, true) == colors_after_strokes(device, false)
}

test "a menu that opens where a drag has strayed onto the dock lets the tool go too" {
  set_time_limit(120s)
  tab = open_unmarked("Post")
  hold(tab, :mouse, 150.0)
  tab.fire_event(css(".dock"), "contextmenu")
  slide(tab, :mouse, 305.0, 150.0)
  release(tab, :mouse)
  expect posts_in_row(tab, 273, 305, 150) == [] and posts_among(tab, [(265, 150)]).size == 1
}

test "a stroke goes on as one action through a Pause, or a Redo that has nothing to redo" {
  set_time_limit(300s)
  is_playing = each(false, true)
  tab = open_page("/?seed=7", :large)
  if not is_playing { tab.click("Pause") }
  tab.click("Post")
  tab.point_at(canvas, 300.0, 300.0)
  tab.pointer_down()
  tab.point_at(canvas, 550.0, 300.0)
  if is_playing { tab.press_in("Pause", "enter") } else { tab.press("ctrl+shift+z") }
  tab.point_at(canvas, 800.0, 300.0)
  tab.pointer_up()
  expect post_count(tab) == 27
  tab.click("Undo")
  expect post_count(tab) == 0 and tab.is_disabled("Undo") and tab.is_visible("Play")
}
