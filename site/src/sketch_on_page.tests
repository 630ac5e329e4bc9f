// The sketch as the page draws it. sketch.tests has its rules, cell by cell.
import test_tabs { BrowserTab, TestColor, wait }
import ./film { Film }
import ./film_file
import ./page_helpers {
  Look, canvas, card, look_at, open_file, open_page, open_unmarked, picture_from, saved_file,
  saved_film, stand_back, stroke,
}
import ./world { with_sketch_as_oil }

with test_tabs

// Gold and ink take turns across these places, starting with gold.
fn alternates(tab: BrowserTab, places: [(Int, Int)]) -> Bool {
  looks = places.map(((x, y)) => look_at(tab, x, y))
  looks == List.filled_by(places.size, k => if k % 2 == 0 { Look.gold } else { Look.ink })
}

// The colors at a few places in each of these rows, as they were last drawn.
fn colors_in_rows(tab: BrowserTab, rows: [Int], width: Int) -> List<TestColor> {
  rows.flat_map(
    y => List.filled_by(width / 25, k => tab.color_at(canvas, F64(k * 25) + 1.5, F64(y) + 0.5))
  )
}

// In the small window, stripes are 15 pixels apart. These run level, with one through this place.
fn has_small_stripes(tab: BrowserTab, x: Int, y: Int) -> Bool {
  alternates(tab, List.filled_by(13, k => (x, y - 45 + k * 15 / 2)))
}

test "on a paused film, stripes follow the comb while it's still held, by pointer or keys" {
  set_time_limit(300s)
  (by_keys, heat) = each((false, 160), (true, 0))
  tab = open_unmarked("Comb")
  tab.type("Heat", "{heat}")
  wait(1s)
  tab.click("Pause")
  tab.point_at(canvas, 200.0, 160.0)
  if by_keys {
    tab.focus(canvas)
    tab.key_down("space")
    for _ in 0..10 { tab.press("right") }
  } else {
    tab.pointer_down()
    tab.point_at(canvas, 280.0, 160.0)
  }

  tab.set_gpu_drawing(true)
  wait(40ms)
  expect has_small_stripes(tab, 210, 160) and has_small_stripes(tab, 265, 160)
  expect not has_small_stripes(tab, 330, 160)
}

test "a stroke along an edge of a paused film doesn't show at the opposite edge" {
  set_time_limit(300s)
  tab = open_unmarked("Comb")
  wait(500ms)
  tab.click("Pause")
  stand_back(tab)
  (top, left) = (colors_in_rows(tab, [0, 1], 400), colors_in_rows(tab, [100, 110, 120, 130], 25))
  before = colors_in_rows(tab, [366], 610)

  // The dock is in the way of a press at the bottom, so this gets there from the side.
  stroke(tab, [(605.0, 90.0), (605.0, 360.0), (5.0, 360.0)])
  stand_back(tab)
  expect colors_in_rows(tab, [366], 610) != before
  expect colors_in_rows(tab, [0, 1], 400) == top
  expect colors_in_rows(tab, [100, 110, 120, 130], 25) == left
}

fn pause_after_ten_seconds(tab: BrowserTab) {
  wait(10s)
  tab.click("Pause")
  tab.click("Marks")
  stand_back(tab)
}

// The film is drawn a tenth of a second after the stroke's last move.
fn make_level_stroke(tab: BrowserTab) {
  stroke(tab, [(300.0, 300.0), (800.0, 300.0)])
  stand_back(tab)
}

fn has_level_stripes(tab: BrowserTab) -> Bool {
  List
    .filled_by(9, k => 350 + k * 50)
    .all(x => alternates(tab, List.filled_by(9, k => (x, 244 + k * 14))))
}

const paused_card: List<Text> = ["47 forks", "56 loose ends", "163 pairs canceled"]

// These share one run, since the 10 seconds that each needs are slow to play.
test "a paused film shows each stroke of the comb, through Undo, Redo, Save and Play" {
  set_time_limit(1200s)
  tab = open_page("/?seed=7", :large)
  pause_after_ten_seconds(tab)
  expect card(tab) == paused_card and not has_level_stripes(tab)
  untouched = picture_from(tab)
  press_without_moving(tab, untouched)
  combed = comb_and_wait(tab)
  cross_undo_and_redo(tab, untouched, combed)
  expect_sketch_in_file(saved_file(tab), saved_film(tab), combed)
  tab.click("Undo")
  comb_by_finger(tab)
  make_level_stroke(tab)

  tab.click("Play")
  tab.hover("Marks")
  wait(900ms)
  tab.set_gpu_drawing(true)
  wait(100ms)
  expect has_level_stripes(tab) and card(tab) != paused_card
}

fn press_without_moving(tab: BrowserTab, untouched: [u8]) {
  tab.point_at(canvas, 550.0, 300.0)
  tab.pointer_down()
  wait(1s)
  tab.pointer_up()
  expect picture_from(tab) == untouched
}

// Returns a picture of the level stroke.
fn comb_and_wait(tab: BrowserTab) -> List<u8> {
  (beside, beyond) = ([149, 451], [250, 300, 350])
  (sides, ends) = (colors_in_rows(tab, beside, 1100), colors_in_rows(tab, beyond, 150))
  make_level_stroke(tab)
  expect has_level_stripes(tab) and card(tab) == paused_card
  expect colors_in_rows(tab, beside, 1100) == sides and colors_in_rows(tab, beyond, 150) == ends

  combed = picture_from(tab)
  tab.set_frame_rate(4)
  wait(1m)
  tab.set_frame_rate(60)
  expect picture_from(tab) == combed and card(tab) == paused_card
  combed
}

// This leaves just the level stroke.
fn cross_undo_and_redo(tab: BrowserTab, untouched: [u8], combed: [u8]) {
  stroke(tab, [(550.0, 150.0), (550.0, 500.0)])
  stand_back(tab)
  for y in 260..=340 by 10 {
    expect alternates(tab, List.filled_by(5, k => (522 + k * 14, y)))
  }

  crossed = picture_from(tab)
  tab.click("Undo")
  expect picture_from(tab) == combed
  tab.click("Undo")
  expect picture_from(tab) == untouched
  for _ in 0..2 { tab.click("Redo") }
  expect picture_from(tab) == crossed
  tab.click("Undo")
}

fn expect_sketch_in_file(file: [u8], film: Film, combed: [u8]) {
  tab = open_page("/?seed=1", :large, browser: "other")
  tab.click("Marks")
  tab.add_file("oils.film", "", file)
  wait(100ms)
  open_file(tab, "oils.film")
  stand_back(tab)
  expect tab.is_visible("Play") and has_level_stripes(tab)

  // A test can't read a picture's pixels, but this is the very picture of a film with such oils.
  tab.add_file("real.film", "", film_file.write(Film { world: with_sketch_as_oil(film.world) }))

  open_file(tab, "real.film")
  stand_back(tab)
  expect has_level_stripes(tab) and picture_from(tab) == combed
  tab.close()
}

// This leaves the film and the window as it found them.
fn comb_by_finger(tab: BrowserTab) {
  tab.resize(390, 800)
  tab.finger_down(canvas, 195.0, 250.0)
  tab.finger_move(canvas, 195.0, 550.0)
  tab.finger_up()
  stand_back(tab)
  for y in 300..=500 by 25 {
    expect alternates(tab, [156, 165, 175, 185, 195, 205, 215, 225, 234].map(x => (x, y)))
  }

  tab.click("Undo")
  tab.resize(1100, 680)
}

test "a paused film's combed stripes are there after a reload" {
  set_time_limit(600s)
  tab = open_page("/", :large)
  pause_after_ten_seconds(tab)
  expect not has_level_stripes(tab)
  make_level_stroke(tab)
  wait(1s)
  tab.reload()
  tab.set_gpu_drawing(false)
  wait(300ms)
  tab.click("Marks")
  stand_back(tab)
  expect tab.is_visible("Play") and has_level_stripes(tab)
}
