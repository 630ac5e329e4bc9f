import random
import test_tabs { BrowserTab, TestColor, becomes_true, css, open_blank_tab, open_tab, wait }
import ./cost { Heat }
import ./flaws { Kind }
import ./lattice { cells_within, center_of }
import ./marks { Mark, Marks }
import ./tools { Tool }
import ./world { gentle_heat }
import ./page_helpers {
  Look, Shape, canvas, card, counts_forks, look_at, open_page, open_unmarked, posts_among,
  posts_in_row, saved_piece, stand_back, stroke, wait_and_draw,
}

with test_tabs

fn look_on_film(tab: BrowserTab, at: Vec2) -> Look {
  look_at(tab, (at.x * 2).to_int_clamped(), (at.y * 2).to_int_clamped())
}

// Whether a place on the film is well away from the window's edges.
fn is_in_the_clear(at: Vec2) -> Bool { 10 < at.x < 295 and 30 < at.y < 115 }

test "the film opens as stripes of gold and ink" {
  set_time_limit(300s)
  tab = open_page("/?seed=1", :small)
  wait_and_draw(tab, 1s)
  expect_oil_of(tab, twin_after(1))
  expect not tab.is_visible("This page needs a browser with WebGPU.")
}

test "a browser with no GPU is told so" {
  expect open_tab("/").is_visible("This page needs a browser with WebGPU.")
}

// The steps that the page takes in a `wait_and_draw` of 1, 2 or 3 seconds. Its first frame only
// starts the clock, and a test's frames aren't quite a step apart.
const steps_in = [69, 129, 188]

// The same world as the page's, after as many steps as `wait_and_draw` gives it.
fn twin_after(seconds: u8, oven: Heat = gentle_heat) -> World {
  var twin = World(1)
  for _ in 0..steps_in[seconds - 1] { twin.step(oven) }
  twin
}

test "forks and loose ends are marked where they are, and counted, and flash as they cancel" {
  set_time_limit(300s)
  tab = open_page("/?seed=1", :small)
  wait_and_draw(tab, 3s)
  marks = twin_after(3).marks
  for (kind, look) in [(Kind.fork, Look.mint), (Kind.loose_end, Look.pink)] {
    shown = plain_marks(marks).filter(mark => mark.kind == kind)
    expect shown.size > 2 and shown.all(mark => look_on_film(tab, mark.at) == look)
  }

  flashes =
    marks.ripples.filter(ripple => 0.24 < ripple.progress < 0.33 and is_in_the_clear(ripple.at))
  expect flashes.size > 0 and flashes.all(ripple => look_on_film(tab, ripple.at) == :white)

  expect card(tab) == card_for(marks)
}

// The marks that are at full strength, and clear of any flash.
fn plain_marks(marks: Marks) -> List<Mark> {
  marks.all
    .filter(mark => mark.strength == 1 and is_in_the_clear(mark.at))
    .filter(mark => marks.ripples.all(ripple => (ripple.at - mark.at).length() > 11))
}

// What the card should say in the small window.
fn card_for(marks: Marks) -> List<Text> {
  in_view = marks.all.filter(mark => mark.state == :present and Lens(610.0 / 367).shows(mark.at))
  forks = in_view.count(mark => mark.kind == :fork)
  ["{forks} forks", "{in_view.size - forks} loose ends", "{marks.canceled_pairs} pairs canceled"]
}

test "with the slider at off, the film goes just as one with no heat does" {
  set_time_limit(300s)
  tab = open_page("/?seed=1", :small)
  tab.type("Heat", "0")
  expect tab.is_visible("Heat: off")
  wait_and_draw(tab, 2s)
  expect card(tab) == card_for(twin_after(2, oven: 0).marks)

  // Even one degree would have shown.
  expect card(tab) != card_for(twin_after(2, oven: 1).marks)
}

// The twin's crests look gold and its troughs look like ink, where no mark covers them.
fn expect_oil_of(tab: BrowserTab, twin: World) {
  cells = cells_within(vec2(150, 90), 70)
    .filter(
      cell => cell % 7 == 0 and twin.marks.all.all(mark => (mark.at - center_of(cell)).length() > 4)
    )
    .filter(cell => twin.marks.ripples.all(ripple => (ripple.at - center_of(cell)).length() > 12))
    .sorted_by(cell => twin.film.gold[cell])
  for k in 0..10 {
    expect look_on_film(tab, center_of(cells[k])) == :ink
    expect look_on_film(tab, center_of(cells[cells.size - 1 - k])) == :gold
  }
}

fn press_with(tab: BrowserTab, tool: Str, x: F64) {
  tab.click(tool)
  tab.point_at(canvas, x, 160.0)
  tab.pointer_down()
  wait(400ms)
  tab.pointer_up()
}

test "each tool shows where it's used" {
  set_time_limit(300s)
  tab = open_page("/?seed=1", :small)
  tab.click("Marks")
  press_with(tab, "Post", 100.0)
  tab.click("Paint")
  tab.type("Share of gold", "39")
  press_with(tab, "Paint", 220.0)
  wait(2s)
  press_with(tab, "Warm", 380.0)
  tab.click("Comb")
  tab.point_at(canvas, 520.0, 160.0)
  wait_and_draw(tab, 20ms)
  expect look_at(tab, 100, 160) == :white

  // Stripes would be about half gold.
  painted = List.filled_by(49, k => look_at(tab, 202 + k % 7 * 6, 142 + k / 7 * 6))
  expect 0 < painted.count(look => look == :gold) < 15
  for x in 372..388 { expect tab.color_at(canvas, F64(x), 160.0).r > 180 }
  expect look_at(tab, 520, 160) == :white and look_at(tab, 520, 175) == :white
}

// Whether the card gives a number above zero for the forks, the loose ends and the pairs.
fn counts_flaws(tab: BrowserTab) -> Bool {
  [forks, loose_ends, _] = card(tab) else return false
  forks.ends_with(" forks")
    and loose_ends.ends_with(" loose ends")
    and card(tab).all(line => (line.cut(' ').0.to_int() else 0) > 0)
}

test "a melting film is too hot to count, and its flaws aren't canceled" {
  set_time_limit(600s)
  tab = open_page("/?seed=7", :large)
  wait(30s)
  expect card(tab) == ["39 forks", "33 loose ends", "199 pairs canceled"]
  tab.type("Heat", "112")
  wait(1s)
  expect card(tab) == ["Too hot to count", "199 pairs canceled"]

  // The film mustn't be called perfect even for a moment.
  tab.type("Heat", "48")
  wait(20ms)
  expect counts_flaws(tab)
  wait(2s)
  expect counts_flaws(tab)
  tab.type("Heat", "111")
  wait(1s)
  expect counts_flaws(tab)

  pairs = card(tab)[2]
  tab.type("Heat", "160")
  wait(1s)
  expect card(tab) == ["Too hot to count", pairs]
}

test "the card doesn't call the film perfect as the slider comes down from melting" {
  set_time_limit(120s)
  tab = open_page("/?seed=7", :large)
  tab.type("Heat", "112")
  wait(100ms)
  tab.type("Heat", "48")
  expect not card(tab).has("0 forks")
}

// These are on both sides of melting, and the waits are both shorter and longer than a step.
const some_heats = [0, 48, 111, 112, 160]
const some_waits = [0ms, 7ms, 40ms]

test "whenever the card gives counts, they're of flaws that could be seen" {
  set_time_limit(300s)
  tab = open_page("/?seed=7", :large)
  tab.set_frame_rate(144)
  wait(100ms)
  var rng = random.new(1)
  for turn in 0..80 {
    if turn == 60 { tab.lose_gpu() }
    heat = some_heats[rng.below(some_heats.size)]
    tab.type("Heat", "{heat}")
    wait(some_waits[rng.below(some_waits.size)])
    expect card(tab)[0] == "Too hot to count" or (heat < 112 and counts_forks(tab))
  }
}

test "the card goes on counting under the lamp" {
  set_time_limit(300s)
  tab = open_page("/?seed=7", :large)
  wait(2s)
  tab.click("Warm")
  tab.point_at(canvas, 550.0, 340.0)
  tab.pointer_down()
  for _ in 0..30 {
    wait(100ms)
    expect counts_flaws(tab)
  }
}

test "the card is too hot to count at just those heats that the slider calls melting" {
  tab = open_tab("/")
  for heat in 0..=160 {
    tab.type("Heat", "{heat}")
    expect tab.is_visible("Heat: off") == (heat == 0)
    expect tab.is_visible("Heat: melting") == (heat >= 112)
    if heat >= 112 {
      expect card(tab) == ["Too hot to count", "0 pairs canceled"]
    } else {
      expect card(tab) == ["0 pairs canceled"]
    }
  }
}

// Paints a level stroke with the share that's at one end of the slider, and returns that share.
fn paint_with_end(tab: BrowserTab, end: Str, y: F64) -> Text {
  tab.type("Share of gold", tab.attribute("Share of gold", end) else panic("a slider has ends"))
  tab.point_at(canvas, 300.0, y)
  tab.pointer_down()
  tab.point_at(canvas, 800.0, y)
  tab.pointer_up()
  wait(50ms)
  tab.value("Share of gold")
}

// Along the middle of a stroke, one oil is the background and the other is in several dots.
fn expect_dots(tab: BrowserTab, y: Int, dot: Look, background: Look) {
  looks = List.filled_by(60, k => look_at(tab, 400 + k * 5, y + k % 3 * 8 - 8))
  expect 4 <= looks.count(look => look == dot) < looks.count(look => look == background)
}

test "both ends of the paint slider make dots" {
  set_time_limit(600s)
  tab = open_page("/?seed=7", :large)
  wait(2s)
  tab.click("Paint")
  expect tab.value("Share of gold") == "41"
  ends = [paint_with_end(tab, "min", 220.0), paint_with_end(tab, "max", 440.0)]
  wait_and_draw(tab, 10s)
  expect_dots(tab, 220, :gold, :ink)
  expect_dots(tab, 440, :ink, :gold)
  expect ends == ["39", "61"]
}

test "a post stays where it's tapped until Pull rubs it out, in a wide window or a tall one" {
  set_time_limit(300s)
  tab = open_unmarked("Post", shape: each(Shape.small, :tall))
  taps = [(60, 180), (120, 180), (150, 180), (300, 140)]
  expect posts_among(tab, taps) == []
  for (x, y) in taps { stroke(tab, [(F64(x), F64(y))]) }
  wait(1s)
  expect posts_among(tab, taps) == taps

  // This passes over the second post, and 15 cells from the third.
  tab.click("Pull")
  stroke(tab, [(120.0, 130.0), (120.0, 230.0)])
  expect posts_among(tab, taps) == [(60, 180), (150, 180), (300, 140)]
}

test "stripes follow a drag of the comb, in a wide window or a tall one" {
  set_time_limit(300s)
  tab = open_unmarked("Comb", shape: each(Shape.small, :tall))
  (from, heading) = (vec2(60, 110), vec2(12, 5) / 13)
  stroke(tab, [(60.0, 110.0), (300.0, 210.0)])
  tab.hover("Marks")
  wait_and_draw(tab, 2s)

  // Stripes are 15 pixels apart, and one of gold runs down the middle of the stroke.
  for along in 2..=4 {
    for half_stripe in -4..=4 {
      at = from + vec2(F32(along) * 45, F32(half_stripe) * 7.5).rotate(heading)
      look = look_at(tab, at.x.to_int_clamped(), at.y.to_int_clamped())
      expect look == if half_stripe % 2 == 0 { :gold } else { :ink }
    }
  }
}

test "the marks can be turned off and on again, and are counted all the while" {
  set_time_limit(300s)
  tab = open_page("/?seed=1", :small)
  var twin = World(1)
  for (time, steps, is_shown) in [(3s, steps_in[2], false), (0s, 10, true)] {
    tab.click("Marks")
    expect tab.is_checked("Marks") == is_shown
    wait_and_draw(tab, time)
    for _ in 0..steps { twin.step(gentle_heat) }
    expect card(tab) == card_for(twin.marks)

    looks = plain_marks(twin.marks).map(mark => look_on_film(tab, mark.at))
    expect looks.size > 4 and looks.all(look => (look is :mint | :pink) == is_shown)
  }
}

test "two fingers get no fence between them" {
  set_time_limit(120s)
  tab = open_unmarked("Post")
  tab.finger_down(canvas, 100.0, 180.0)
  tab.finger_down(canvas, 200.0, 180.0, finger: 2)
  tab.finger_move(canvas, 90.0, 180.0)
  tab.finger_up()

  // The finger that came last has the tool, and keeps it when the other lifts.
  tab.finger_move(canvas, 260.0, 180.0, finger: 2)
  tab.finger_up(finger: 2)
  expect posts_in_row(tab, 110, 190, 180) == []
  expect posts_among(tab, [(100, 180), (200, 180)]).size == 2
  expect posts_in_row(tab, 230, 260, 180).size >= 3
}

test "only a press of the main button uses the tool, and an interrupted touch ends" {
  set_time_limit(120s)
  tab = open_unmarked("Post")
  tab.point_at(canvas, 100.0, 180.0)
  tab.right_click(canvas)
  stroke(tab, [(140.0, 180.0)])
  tab.point_at(canvas, 180.0, 180.0)
  wait(50ms)
  tab.finger_down(canvas, 220.0, 180.0)
  tab.cancel_touch()
  tab.point_at(canvas, 260.0, 180.0)
  wait(50ms)

  // If that finger still had the tool, it would now pull its own post out.
  tab.click("Pull")
  wait(50ms)
  visited = [(100, 180), (140, 180), (180, 180), (220, 180), (260, 180)]
  expect posts_among(tab, visited) == [(140, 180), (220, 180)]
}

test "a tool that's let go while the GPU is away stops working" {
  set_time_limit(300s)
  tab = open_unmarked("Warm")
  tab.point_at(canvas, 300.0, 160.0)
  tab.pointer_down()
  wait(50ms)
  tab.lose_gpu(missing_for: 1s)
  wait(50ms)
  tab.pointer_up()
  wait_and_draw(tab, 4s)
  expect not tab.is_visible("This page needs a browser with WebGPU.")

  // The lamp would have melted the ink away.
  expect List.filled_by(8, k => look_at(tab, 288 + k * 3, 150 + k * 3)).has(:ink)
}

test "turning the screen under a finger lays no fence" {
  set_time_limit(120s)
  tab = open_unmarked("Post")
  tab.point_at(canvas, 300.0, 150.0)
  tab.pointer_down()
  wait(50ms)
  tab.resize(367, 610)
  wait(50ms)
  tab.point_at(canvas, 301.0, 150.0)
  tab.pointer_up()

  // The film now lies on its side, so the first post is at (150, 300).
  expect posts_in_row(tab, 210, 240, 225) == []
  expect posts_among(tab, [(150, 300), (301, 150)]).size == 2
}

// The pixel at which a window of this size shows a place on the film.
fn pixel_of(at: Vec2, window: Vec2) -> Vec2 {
  lens = Lens(window.x / window.y)
  (lens.turn(at) - lens.camera.top_left) / lens.camera.size * window
}

test "however the window changes during a press, posts go only where the pointer has been" {
  set_time_limit(120s)

  // It turns, narrows, widens or grows, with or without a frame before and after.
  (width, height, pause) =
    each((367, 610, 0ms), (400, 380, 50ms), (900, 367, 0ms), (915, 550, 50ms))
  tab = open_unmarked("Post")
  tab.point_at(canvas, 300.0, 100.0)
  tab.pointer_down()
  wait(pause)
  tab.resize(width, height)
  wait(pause)
  tab.point_at(canvas, 301.0, 100.0)
  tab.pointer_up()

  (first, second) = (pixel_of(vec2(150, 50), vec2(F32(width), F32(height))), vec2(301, 100))
  line = List
    .filled_by(31, k => first.mix(second, F32(k) / 30))
    .map(at => (at.x.to_int_clamped(), at.y.to_int_clamped()))
  expect posts_among(tab, line[5..=25]) == []
  expect posts_among(tab, [line[0], line[30]]).size == 2
}

test "the hint for Post doesn't run into the tools on a small phone" {
  tab = open_tab("/")
  tab.resize(320, 568)
  tab.click("Post")
  expect not tab.bounding_box(css(".hint")).overlaps(tab.bounding_box(css(".tools")))
}

test "every part of the dock is on the screen and clear of the others, with any tool" {
  set_time_limit(120s)
  tab = open_tab("/")
  for (width, height) in [(280, 650), (320, 568), (390, 844), (568, 320), (1100, 680)] {
    tab.resize(width, height)
    for tool in Tool.all {
      tab.click(tool.label)
      boxes = tab.bounding_boxes(css(".dock :is(p, button, label)"))
      for k, box in boxes {
        expect box.x >= 0 and box.x + box.width <= F64(width)
        expect box.y >= 0 and box.y + box.height <= F64(height)
        expect not boxes[..k].any(other => other.overlaps(box))
      }
    }
  }
}

test "a post can be placed with the keyboard alone" {
  set_time_limit(120s)
  tab = open_unmarked("Post")

  // From Post, this goes back past three other tools to the film.
  for _ in 0..4 { tab.press("shift+tab") }
  for key in ["right", "right", "up", "space", "left"] { tab.press(key) }
  expect posts_among(tab, [(305, 183), (321, 175)]) == [(321, 175)]
}

// Makes a short, crooked stroke from a post in the middle, and returns the colors along it.
fn colors_after_stroke(tool: Tool, by_keys: Bool) -> List<TestColor> {
  tab = open_unmarked("Post")
  stroke(tab, [(305.0, 183.0)])
  tab.click(tool.label)
  if by_keys {
    tab.focus(canvas)
    tab.key_down("space")
    for key in ["right", "up", "right", "down", "left"] {
      tab.press(key)
      wait(50ms)
    }

    tab.key_up("space")
  } else {
    tab.point_at(canvas, 305.0, 183.0)
    tab.pointer_down()
    for (x, y) in [(313, 183), (313, 175), (321, 175), (321, 183), (313, 183)] {
      tab.point_at(canvas, F64(x), F64(y))
      wait(50ms)
    }

    tab.pointer_up()
  }

  // The keys leave the tool in sight, so the pointer takes it away.
  wait(200ms)
  tab.hover(canvas)
  stand_back(tab)
  colors = List.filled_by(12, k => tab.color_at(canvas, 305.5 + F64(k) * 4, 183.5 - F64(k)))
  tab.close()
  colors
}

test "every tool does the same for the arrows and Space as for the pointer" {
  set_time_limit(300s)
  tool = each(Tool.all)
  expect colors_after_stroke(tool, true) == colors_after_stroke(tool, false)
}

test "Space is let go when the focus leaves the film, and the mouse can't drag it meanwhile" {
  set_time_limit(120s)
  tab = open_unmarked("Post")
  tab.focus(canvas)
  tab.key_down("space")
  tab.point_at(canvas, 400.0, 183.0)
  wait(50ms)
  tab.focus("Pull")
  tab.key_up("space")

  // If Space still had the tool, it would now pull its own post out.
  tab.click("Pull")
  wait(50ms)
  expect posts_among(tab, [(305, 183)]).size == 1 and posts_in_row(tab, 360, 400, 183) == []
}

test "posts are still there after the GPU has been away" {
  set_time_limit(120s)
  tab = open_unmarked("Post")
  stroke(tab, [(300.0, 160.0)])
  tab.lose_gpu(missing_for: 1s)
  wait(3s)
  expect posts_among(tab, [(300, 160), (340, 160)]) == [(300, 160)]
}

// A step can't lose a release, so the button is still down here, and the page isn't told.
fn open_menu(tab: BrowserTab) { tab.fire_event(canvas, "contextmenu") }

test "a pointer lays no fence after the browser's menu has opened" {
  set_time_limit(120s)
  tab = open_unmarked("Post")
  tab.point_at(canvas, 300.0, 150.0)
  tab.pointer_down()
  open_menu(tab)
  tab.point_at(canvas, 500.0, 150.0)
  wait(50ms)
  tab.pointer_up()
  expect posts_in_row(tab, 308, 500, 150) == []
  expect posts_among(tab, [(300, 150), (500, 150)]) == [(300, 150)]

  stroke(tab, [(500.0, 150.0)])
  expect posts_in_row(tab, 308, 492, 150) == []
  expect posts_among(tab, [(300, 150), (500, 150)]).size == 2
}

type Holder = mouse | finger | space

// Holds the tool down, 265 pixels from the left.
fn hold(tab: BrowserTab, holder: Holder, y: F64) {
  tab.point_at(canvas, 265.0, y)
  match holder {
    :mouse => tab.pointer_down()
    :finger => tab.finger_down(canvas, 265.0, y)
    :space => {
      tab.focus(canvas)
      tab.key_down("space")
    }
  }
}

// Moves it 40 pixels to the right, which takes it to `x`.
fn slide(tab: BrowserTab, holder: Holder, x: F64, y: F64) {
  match holder {
    :mouse => tab.point_at(canvas, x, y)
    :finger => tab.finger_move(canvas, x, y)
    :space => for _ in 0..5 {
      tab.key_repeat("space")
      tab.press("right")
    }
  }
}

fn let_go(tab: BrowserTab, holder: Holder) {
  match holder {
    :mouse => tab.pointer_up()
    :finger => tab.finger_up()
    :space => tab.key_up("space")
  }
}

// Makes a stroke with each tool, on a row of its own, and returns the colors along those rows.
fn colors_after_strokes(holder: Holder, ends_by_menu: Bool) -> List<TestColor> {
  tab = open_unmarked("Post")

  // Every wait is now a whole number of frames, so each tab takes its steps at the same times.
  tab.set_frame_rate(20)
  rows = [40.0, 100.0, 160.0, 210.0, 250.0]

  // This gives Pull something to pull.
  stroke(tab, [(265.0, 250.0), (345.0, 250.0)])
  for k, tool in Tool.all {
    tab.click(tool.label)
    hold(tab, holder, rows[k])
    wait(50ms)
    slide(tab, holder, 305.0, rows[k])
    if ends_by_menu {
      open_menu(tab)
      slide(tab, holder, 345.0, rows[k])
    } else {
      let_go(tab, holder)
    }

    wait(100ms)
    if ends_by_menu { let_go(tab, holder) }
  }

  tab.hover(canvas)
  stand_back(tab)
  colors = List.filled_by(50, k => tab.color_at(canvas, 260.5 + F64(k / 5) * 9, rows[k % 5] + 0.5))
  tab.close()
  colors
}

test "the browser's menu ends a stroke just as letting go does, whatever holds whichever tool" {
  set_time_limit(300s)
  holder = each(Holder.all)
  expect colors_after_strokes(holder, true) == colors_after_strokes(holder, false)
}

test "a menu that opens where a drag has strayed onto the dock lets the tool go too" {
  set_time_limit(120s)
  tab = open_unmarked("Post")
  hold(tab, :mouse, 150.0)
  tab.fire_event(css(".dock"), "contextmenu")
  slide(tab, :mouse, 305.0, 150.0)
  let_go(tab, :mouse)
  expect posts_in_row(tab, 273, 305, 150) == [] and posts_among(tab, [(265, 150)]).size == 1
}

test "with no GPU, the card has no line for forks or loose ends" {
  tab = open_tab("/")
  expect tab.is_visible("Oils Tied Together") and card(tab) == ["0 pairs canceled"]
  tab.type("Heat", "112")
  expect card(tab) == ["Too hot to count", "0 pairs canceled"]
  tab.type("Heat", "48")
  expect card(tab) == ["0 pairs canceled"]
}

test "the card doesn't call the film perfect as the page opens" {
  set_time_limit(120s)
  tab = open_page("/?seed=7", :large)
  expect card(tab) == ["0 pairs canceled"]
  for _ in 0..12 {
    wait(5ms)
    expect card(tab) == ["0 pairs canceled"] or counts_forks(tab)
  }

  expect counts_forks(tab)
}

test "the card gives no counts until the film is first stepped, and keeps them if the GPU goes" {
  set_time_limit(120s)

  // The GPU goes before the first frame, and the slider moves while it's away.
  tab = open_page("/?seed=7", :large)
  tab.lose_gpu(missing_for: 1s)
  var rng = random.new(each(1, 2))
  for _ in 0..20 {
    heat = some_heats[rng.below(some_heats.size)]
    tab.type("Heat", "{heat}")
    wait(some_waits[rng.below(some_waits.size)])
    expect card(tab).filter(line => line != "Too hot to count") == ["0 pairs canceled"]
    expect card(tab).has("Too hot to count") == (heat >= 112)
  }

  tab.type("Heat", "48")
  expect becomes_true(3s, () => card(tab) != ["0 pairs canceled"]) and counts_forks(tab)
  counts = card(tab)
  tab.lose_gpu()
  wait(3s)
  expect card(tab) == counts
}

// With no GPU the film never plays, so Save gives it just as it opened.
fn film_at(tab: BrowserTab, address: Str) -> World {
  tab.visit(address)
  saved_piece(tab).world
}

test "each seed always opens the same film, and no other's, and a whole number's is as it was" {
  set_time_limit(600s)
  tab = open_blank_tab()
  var films = List<World>()
  for query in ["seed=tiger", "seed=lion", "seed=7.5", "seed=%E8%99%8E", "seed=%FF%", "a=1&seed"] {
    film = film_at(tab, "/?{query}")
    expect film == film_at(tab, "/?{query}") and not films.has(film)
    films.push(film)
  }

  for (text, seed) in [("007", 7), ("%2B7", 7), ("4294967303", 7), ("-1", 4294967295)] {
    expect film_at(tab, "/?seed={text}") == World(u32(seed))
  }
}

// Drags the tool along each of these rows of a large window.
fn stroke_rows(tab: BrowserTab, tool: Str, rows: [F64]) {
  tab.click(tool)
  for y in rows { stroke(tab, [(100.0, y), (1000.0, y)]) }
}

test "no flaws are marked among dots, where posts have been pulled" {
  set_time_limit(1200s)
  tab = open_page("/?seed=7", :large)
  wait(10s)
  tab.click("Pause")
  rows = [180.0, 280.0, 380.0, 480.0]
  stroke_rows(tab, "Post", rows)
  tab.click("Paint")
  tab.type("Share of gold", each("59", "41"))
  zigzag = List.filled_by(18, k => (F64((k + 1) / 2 % 2) * 1099, F64(k / 2) * 84))
  stroke(tab, [(550.0, 340.0)] + zigzag)
  tab.click("Play")
  wait(5s)
  no_flaws: List<Text> = ["0 forks", "0 loose ends", "163 pairs canceled"]
  expect card(tab) == no_flaws
  stroke_rows(tab, "Pull", rows)
  wait(1s)
  expect card(tab) == no_flaws

  // The rest of the time is quicker to play without the page.
  var pulled = saved_piece(tab).world
  expect pulled.film.posts().is_empty()
  for _ in 0..30 * 60 {
    pulled.step(gentle_heat)
    expect pulled.marks.all.is_empty() and pulled.marks.ripples.is_empty()
  }

  expect card_for(pulled.marks) == no_flaws
}
