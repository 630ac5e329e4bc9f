import test_tabs { BrowserTab, TestColor, wait }
import ./app { Look, canvas, look_at, open_unmarked, stand_back, stroke }

with test_tabs

// Gold and ink take turns across these places, starting with gold.
fn has_stripes(tab: BrowserTab, places: [(Int, Int)]) -> Bool {
  looks = places.map(((x, y)) => look_at(tab, x, y))
  looks == List.filled_by(places.size, k => if k % 2 == 0 { Look.gold } else { Look.ink })
}

// The colors at a few places in each of these rows, as they were last drawn.
fn colors_in_rows(tab: BrowserTab, rows: [Int], width: Int) -> List<TestColor> {
  rows.flat_map(
    y => List.filled_by(width / 25, k => tab.color_at(canvas, F64(k * 25) + 1.5, F64(y) + 0.5))
  )
}

// In the small window, stripes are 15 pixels apart. These run level, with one through this place.
fn has_small_stripes(tab: BrowserTab, x: Int, y: Int) -> Bool {
  has_stripes(tab, List.filled_by(13, k => (x, y - 45 + k * 15 / 2)))
}

test "on a paused film, stripes follow the comb while it's still held, by pointer or keys" {
  set_time_limit(300s)
  (by_keys, heat) = each((false, 160), (true, 0))
  tab = open_unmarked("Comb")
  tab.type("Heat", "{heat}")
  wait(1s)
  tab.click("Pause")
  tab.point_at(canvas, 200.0, 160.0)
  if by_keys {
    tab.focus(canvas)
    tab.key_down("space")
    for _ in 0..10 { tab.press("right") }
  } else {
    tab.pointer_down()
    tab.point_at(canvas, 280.0, 160.0)
  }

  tab.set_gpu_drawing(true)
  wait(40ms)
  expect has_small_stripes(tab, 210, 160) and has_small_stripes(tab, 265, 160)
  expect not has_small_stripes(tab, 330, 160)
}

test "a stroke along an edge of a paused film doesn't show at the opposite edge" {
  set_time_limit(300s)
  tab = open_unmarked("Comb")
  wait(500ms)
  tab.click("Pause")
  stand_back(tab)
  (top, left) = (colors_in_rows(tab, [0, 1], 400), colors_in_rows(tab, [100, 110, 120, 130], 25))
  before = colors_in_rows(tab, [366], 610)

  // The dock is in the way of a press at the bottom, so this gets there from the side.
  stroke(tab, [(605.0, 90.0), (605.0, 360.0), (5.0, 360.0)])
  stand_back(tab)
  expect colors_in_rows(tab, [366], 610) != before
  expect colors_in_rows(tab, [0, 1], 400) == top
  expect colors_in_rows(tab, [100, 110, 120, 130], 25) == left
}
