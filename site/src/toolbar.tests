// Pause, Play, Undo, Redo and New film, and the toolbar's layout. Save and Open are in
// saving.tests, and Picture is in picture.tests.
import test_tabs { BrowserTab, TestColor, css, open_blank_tab, role, wait }
import ./page_helpers {
  canvas, card, counts_forks, open_page, open_paused, open_unmarked, pick, picture_from,
  posts_among, posts_in_row, saved_file, saved_film, stand_back, stroke,
}

with test_tabs

// The colors of 16 pixels, spread over a box that's 290 by 65, as they were last drawn.
fn colors_from(tab: BrowserTab, left: F64, top: F64) -> List<TestColor> {
  List.filled_by(16, k => tab.color_at(canvas, left + F64(k) * 19, top + F64(k % 4) * 21))
}

test "Pause stops the film at once, at any heat, and Play starts it again" {
  set_time_limit(300s)
  tab = open_unmarked("Comb")
  tab.click("Marks")
  wait(500ms)
  stand_back(tab)
  tab.set_gpu_drawing(true)
  tab.click("Pause")
  (colors, counts) = (colors_from(tab, 100.5, 100.5), card(tab))
  expect tab.is_visible("Play") and not tab.is_visible("Pause")
  for heat in [0, 160, 111] {
    tab.set_gpu_drawing(false)
    tab.type("Heat", "{heat}")
    wait(1s)
    stand_back(tab)
    expect colors_from(tab, 100.5, 100.5) == colors
    expect card(tab) == if heat == 160 { ["Too hot to count", counts[2]] } else { counts }
  }

  tab.click("Play")
  stand_back(tab)
  expect tab.is_visible("Pause") and colors_from(tab, 100.5, 100.5) != colors
}

test "posts and paint show at once on a paused film, and the oils elsewhere stay still" {
  set_time_limit(300s)
  tab = open_unmarked("Post")
  wait(500ms)
  tab.click("Pause")
  stand_back(tab)
  (painted, elsewhere) = (colors_from(tab, 10.5, 90.5), colors_from(tab, 10.5, 240.5))
  stroke(tab, [(500.0, 150.0)])
  tab.click("Paint")
  stroke(tab, [(50.0, 130.0), (300.0, 130.0)])
  expect posts_among(tab, [(500, 150)]).size == 1
  expect colors_from(tab, 10.5, 240.5) == elsewhere
  shown = colors_from(tab, 10.5, 90.5)
  wait(1s)
  stand_back(tab)
  expect shown != painted and colors_from(tab, 10.5, 90.5) == shown
}

test "the last 20 actions can be undone, and an Undo lets go of the tool" {
  set_time_limit(300s)
  tab = open_paused("Post")
  expect tab.is_disabled("Undo") and tab.is_disabled("Redo")
  taps = List.filled_by(21, k => (60 + k % 7 * 70, 130 + k / 7 * 40))
  for (x, y) in taps { stroke(tab, [(F64(x), F64(y))]) }
  expect posts_among(tab, taps) == taps
  for _ in 0..20 { tab.click("Undo") }
  expect tab.is_disabled("Undo") and posts_among(tab, taps) == [taps[0]]

  tab.point_at(canvas, 300.0, 150.0)
  tab.pointer_down()
  wait(50ms)
  expect tab.is_disabled("Redo")
  tab.press("ctrl+z")
  wait(50ms)
  tab.point_at(canvas, 340.0, 150.0)
  wait(50ms)
  tab.pointer_up()
  expect posts_in_row(tab, 300, 340, 150) == [] and tab.is_disabled("Undo")
  tab.click("Redo")
  expect posts_among(tab, [(300, 150), (340, 150)]) == [(300, 150)] and tab.is_visible("Play")
}

test "Ctrl or Cmd with Z undoes, and with Shift too it redoes, wherever the focus is" {
  set_time_limit(120s)
  tab = open_paused("Post")
  tab.type("Heat", "60")
  for modifier in ["ctrl", "meta"] {
    for place in [canvas, "Heat", "Comb", "Play"] {
      tab.press_in(place, "{modifier}+z")
      expect tab.value("Heat") == "48"
      tab.press("{modifier}+shift+z")
      expect tab.value("Heat") == "60"
    }
  }

  // This disables the button that has the focus.
  tab.press_in("Undo", "enter")
  wait(50ms)
  tab.press("ctrl+shift+z")
  expect tab.value("Heat") == "60"
}

test "changes of Heat less than a second apart are one action" {
  set_time_limit(120s)
  tab = open_paused("Post")
  for (heat, time) in [(50, 900ms), (60, 900ms), (70, 1100ms), (80, 0ms)] {
    tab.type("Heat", "{heat}")
    wait(time)
  }

  tab.click("Undo")
  expect tab.value("Heat") == "70"
  tab.click("Undo")
  expect tab.value("Heat") == "48" and tab.is_disabled("Undo")
}

test "a press is one action even if the window changes, and a second finger's is another" {
  set_time_limit(120s)
  tab = open_paused("Post")
  tab.point_at(canvas, 300.0, 150.0)
  tab.pointer_down()
  tab.resize(600, 400)
  tab.point_at(canvas, 200.0, 150.0)
  tab.pointer_up()
  tab.click("Undo")
  expect tab.is_disabled("Undo")

  tab.finger_down(canvas, 100.0, 180.0)
  tab.finger_down(canvas, 200.0, 180.0, finger: 2)
  tab.finger_up()
  tab.finger_up(finger: 2)
  tab.tap("Undo")
  expect posts_among(tab, [(100, 180), (200, 180)]) == [(100, 180)]
}

test "an Undo leaves nothing of the later film on the screen, and the card counts at once" {
  set_time_limit(120s)
  tab = open_paused("Post")
  stand_back(tab)
  (colors, counts) = (colors_from(tab, 100.5, 100.5), card(tab))
  tab.type("Heat", "160")
  tab.click("Play")
  wait(500ms)
  stand_back(tab)
  tab.set_gpu_drawing(true)
  tab.click("Undo")
  expect colors_from(tab, 100.5, 100.5) == colors and card(tab) == counts
  expect tab.is_visible("Pause")
}

test "New film plays a different film each time, at the opening heat, and can be undone" {
  set_time_limit(120s)
  tab = open_paused("Post")
  stroke(tab, [(300.0, 150.0)])
  tab.type("Heat", "160")
  before = saved_film(tab)
  var golds = List.filled(1, before.world.oils.gold)
  for _ in 0..2 {
    pick(tab, "New film")
    expect counts_forks(tab) and card(tab)[2] == "0 pairs canceled" and tab.value("Heat") == "48"
    tab.click("Pause")
    oils = saved_film(tab).world.oils
    expect oils.posts().is_empty() and not golds.has(oils.gold)
    golds.push(oils.gold)
  }

  for _ in 0..2 { tab.click("Undo") }
  expect saved_film(tab) == before and card(tab)[0] == "Too hot to count"
}

const usual_card: List<Text> = ["39 forks", "33 loose ends", "199 pairs canceled"]

// These share one run, since the 30 seconds that each needs are slow to play.
test "a film has the usual card after a pause, a save, a picture, and changes that are undone" {
  set_time_limit(1200s)
  tab = open_page("/?seed=7", :large)
  wait(10s)
  tab.click("Pause")
  wait_save_and_take_picture(tab)
  change_and_undo(tab)
  tab.click("Play")
  wait(20s)
  expect card(tab) == usual_card
  melt_undo_and_redo(tab)
}

fn wait_save_and_take_picture(tab: BrowserTab) {
  (file, counts, picture) = (saved_file(tab), card(tab), picture_from(tab))
  wait(1m)
  expect picture_from(tab) == picture and card(tab) == counts and saved_file(tab) == file
}

fn change_and_undo(tab: BrowserTab) {
  (untouched, counts) = (saved_film(tab), card(tab))
  tab.click("Post")
  stroke(tab, [(300.0, 220.0), (600.0, 220.0)])
  fenced = saved_film(tab)
  tab.click("Paint")
  stroke(tab, [(300.0, 440.0), (600.0, 440.0)])
  painted = saved_film(tab)
  expect fenced.world.oils.posts().size > 10 and painted.world.oils.gold != fenced.world.oils.gold
  for heat in [80, 120, 160] { tab.type("Heat", "{heat}") }
  expect card(tab) == ["Too hot to count", counts[2]]

  for earlier in [painted, fenced, untouched] {
    tab.click("Undo")
    expect tab.value("Heat") == "48" and card(tab) == counts and saved_film(tab) == earlier
  }

  expect tab.is_disabled("Undo")
}

fn melt_undo_and_redo(tab: BrowserTab) {
  tab.type("Heat", "160")
  wait(4s)
  tab.click("Pause")
  melted = saved_file(tab)
  tab.click("Undo")
  expect tab.value("Heat") == "48" and card(tab) == usual_card and tab.is_visible("Play")
  tab.click("Redo")
  expect tab.value("Heat") == "160" and card(tab) == ["Too hot to count", "199 pairs canceled"]
  expect saved_file(tab) == melted
  tab.click("Undo")
  tab.click("Post")
  expect tab.is_enabled("Redo")
  stroke(tab, [(300.0, 220.0)])
  expect tab.is_disabled("Redo")
}

test "the toolbar and its menu are on the screen and clear of the card and the dock" {
  set_time_limit(300s)
  tab = open_blank_tab()
  tab.add_touch_screen()
  tab.visit("/")
  tab.click("Paint")
  for (width, height) in [(280, 650), (320, 568), (390, 844), (568, 320), (1100, 680)] {
    tab.resize(width, height)
    boxes = tab.bounding_boxes(css(".legend, .dock, .toolbar > button"))
    expect boxes.size == 6
    for k, box in boxes { expect not boxes[..k].any(other => other.overlaps(box)) }
    tab.tap("More")
    for box in tab.bounding_boxes(css(".toolbar button")) {
      expect box.x >= 0 and box.x + box.width <= F64(width) and box.width >= 44
      expect box.y >= 0 and box.y + box.height <= F64(height) and box.height >= 40
    }

    tab.press("escape")
  }
}

test "the toolbar is reached by Tab, and the touch that closes the menu uses no tool" {
  set_time_limit(120s)
  tab = open_paused("Post")
  tab.type("Heat", "60")
  tab.focus("Marks")
  for button in ["Play", "Undo", "More"] {
    tab.press("tab")
    expect tab.is_focused(button)
  }

  tab.press("enter")
  for item in ["Save", "Open", "Picture", "New film"] {
    expect tab.is_focused(role(:menuitem, item))
    tab.press("down")
  }

  tab.press("ctrl+z")
  expect tab.value("Heat") == "48"
  tab.finger_down(css("html"), 200.0, 180.0)
  tab.finger_up()
  expect tab.count(role(:menu)) == 0 and tab.is_disabled("Undo")
}
