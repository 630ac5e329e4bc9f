// The dock's sliders, its Marks switch and its layout.
import test_tabs { BrowserTab, css, open_tab, wait }
import ./page_helpers {
  Look, canvas, card, card_for, look_at, look_on_film, open_file, open_page, pick, plain_marks,
  saved_file, steps_in, stroke, twin_after, wait_and_draw,
}
import ./world { World, opening_heat }

with test_tabs

test "with the slider at off, the film goes just as one with no heat does" {
  set_time_limit(300s)
  tab = open_page("/?seed=1", :small)
  tab.type("Heat", "0")
  expect tab.is_visible("Heat: off")
  wait_and_draw(tab, 2s)
  expect card(tab) == card_for(twin_after(2, heat: 0).marks)

  // Even one degree would have shown.
  expect card(tab) != card_for(twin_after(2, heat: 1).marks)
}

// Paints a level stroke with the share that's at one end of the slider, and returns that share.
fn paint_with_end(tab: BrowserTab, end: Str, y: F64) -> Text {
  tab.type("Share of gold", tab.attribute("Share of gold", end) else panic("a slider has ends"))
  tab.point_at(canvas, 300.0, y)
  tab.pointer_down()
  tab.point_at(canvas, 800.0, y)
  tab.pointer_up()
  wait(50ms)
  tab.value("Share of gold")
}

// Along the middle of a stroke, one oil is the background and the other is in several dots.
fn expect_dots(tab: BrowserTab, y: Int, dot: Look, background: Look) {
  looks = List.filled_by(60, k => look_at(tab, 400 + k * 5, y + k % 3 * 8 - 8))
  expect 4 <= looks.count(look => look == dot) < looks.count(look => look == background)
}

test "both ends of the paint slider make dots" {
  set_time_limit(600s)
  tab = open_page("/?seed=7", :large)
  wait(2s)
  tab.click("Paint")
  expect tab.value("Share of gold") == "41"
  ends = [paint_with_end(tab, "min", 220.0), paint_with_end(tab, "max", 440.0)]
  wait_and_draw(tab, 10s)
  expect_dots(tab, 220, :gold, :ink)
  expect_dots(tab, 440, :ink, :gold)
  expect ends == ["39", "61"]
}

test "the marks can be turned off and on again, and are counted all the while" {
  set_time_limit(300s)
  tab = open_page("/?seed=1", :small)
  var twin = World(1)
  for (time, steps, is_shown) in [(3s, steps_in[2], false), (0s, 10, true)] {
    tab.click("Marks")
    expect tab.is_checked("Marks") == is_shown
    wait_and_draw(tab, time)
    for _ in 0..steps { twin.step(opening_heat) }
    expect card(tab) == card_for(twin.marks)

    looks = plain_marks(twin.marks).map(mark => look_on_film(tab, mark.at))
    expect looks.size > 4 and looks.all(look => (look is :mint | :pink) == is_shown)
  }
}

fn expect_paint_without_marks(tab: BrowserTab) {
  expect tab.attribute("Paint", "aria-pressed") == "true" and tab.value("Share of gold") == "59"
  expect not tab.is_checked("Marks")
}

test "the tool, the paint's share and the Marks switch aren't part of a film" {
  set_time_limit(300s)
  tab = open_page("/", :large)
  tab.set_frame_rate(10)
  wait(300ms)
  tab.click("Pause")
  tab.add_file("oils.film", "", saved_file(tab))
  tab.click("Post")
  stroke(tab, [(300.0, 300.0)])
  tab.click("Paint")
  tab.type("Share of gold", "59")
  tab.click("Marks")
  for button in ["Undo", "Redo"] {
    tab.click(button)
    expect_paint_without_marks(tab)
  }

  pick(tab, "New film")
  expect_paint_without_marks(tab)
  open_file(tab, "oils.film")
  expect_paint_without_marks(tab)

  wait(2s)
  tab.reload()
  expect tab.attribute("Comb", "aria-pressed") == "true" and tab.is_checked("Marks")
  tab.click("Paint")
  expect tab.value("Share of gold") == "41"
}

test "the hint for Post doesn't run into the tools on a small phone" {
  tab = open_tab("/")
  tab.resize(320, 568)
  tab.click("Post")
  expect not tab.bounding_box(css(".hint")).overlaps(tab.bounding_box(css(".tools")))
}

test "every part of the dock is on the screen and clear of the others, with any tool" {
  set_time_limit(120s)
  tab = open_tab("/")
  for (width, height) in [(280, 650), (320, 568), (390, 844), (568, 320), (1100, 680)] {
    tab.resize(width, height)
    for tool in Tool.all {
      tab.click(tool.label)
      boxes = tab.bounding_boxes(css(".dock :is(p, button, label)"))
      for k, box in boxes {
        expect box.x >= 0 and box.x + box.width <= F64(width)
        expect box.y >= 0 and box.y + box.height <= F64(height)
        expect not boxes[..k].any(other => other.overlaps(box))
      }
    }
  }
}
