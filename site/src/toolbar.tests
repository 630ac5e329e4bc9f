import test_tabs { BrowserTab, TestColor, css, open_tab, wait }
import ./app { canvas, card, look_at, open_unmarked, posts_among, stand_back, stroke }

with test_tabs

// The colors of 16 pixels, spread over a box that's 290 by 65, as they were last drawn.
fn colors_from(tab: BrowserTab, left: F64, top: F64) -> List<TestColor> {
  List.filled_by(16, k => tab.color_at(canvas, left + F64(k) * 19, top + F64(k % 4) * 21))
}

test "Pause stops the film at once, at any heat, and Play starts it again" {
  set_time_limit(300s)
  tab = open_unmarked("Comb")
  tab.click("Marks")
  wait(500ms)
  stand_back(tab)
  tab.set_gpu_drawing(true)
  tab.click("Pause")
  (colors, counts) = (colors_from(tab, 100.5, 100.5), card(tab))
  expect tab.is_visible("Play") and not tab.is_visible("Pause")
  for heat in [0, 160, 111] {
    tab.set_gpu_drawing(false)
    tab.type("Heat", "{heat}")
    wait(1s)
    stand_back(tab)
    expect colors_from(tab, 100.5, 100.5) == colors
    expect card(tab) == if heat == 160 { ["Too hot to count", counts[2]] } else { counts }
  }

  tab.click("Play")
  stand_back(tab)
  expect tab.is_visible("Pause") and colors_from(tab, 100.5, 100.5) != colors
}

test "posts and paint show at once on a paused film, and the oils elsewhere stay still" {
  set_time_limit(300s)
  tab = open_unmarked("Post")
  wait(500ms)
  tab.click("Pause")
  stand_back(tab)
  (painted, elsewhere) = (colors_from(tab, 10.5, 90.5), colors_from(tab, 10.5, 240.5))
  stroke(tab, [(500.0, 150.0)])
  tab.click("Paint")
  stroke(tab, [(50.0, 130.0), (300.0, 130.0)])
  expect posts_among(tab, [(500, 150)]).size == 1
  expect colors_from(tab, 10.5, 240.5) == elsewhere
  shown = colors_from(tab, 10.5, 90.5)
  wait(1s)
  stand_back(tab)
  expect shown != painted and colors_from(tab, 10.5, 90.5) == shown
}
