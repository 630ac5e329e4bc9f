// What the page draws: the oils, the marks and what each tool does.
import test_tabs { BrowserTab, wait }
import ./flaws { Kind }
import ./lattice { cells_within }
import ./page_helpers {
  Look, Shape, canvas, card, card_for, is_in_the_clear, look_at, look_on_film, open_page,
  open_unmarked, plain_marks, posts_among, saved_film, stroke, twin_after, wait_and_draw,
}
import ./world { opening_heat }

with test_tabs

// The twin's crests look gold and its troughs look like ink, where no mark covers them.
fn expect_oil_of(tab: BrowserTab, twin: World) {
  cells = cells_within(vec2(150, 90), 70)
    .filter(
      cell => cell % 7 == 0 and twin.marks.all.all(mark => (mark.at - center_of(cell)).length() > 4)
    )
    .filter(cell => twin.marks.flashes.all(flash => (flash.at - center_of(cell)).length() > 12))
    .sorted_by(cell => twin.oils.gold[cell])
  for k in 0..10 {
    expect look_on_film(tab, center_of(cells[k])) == :ink
    expect look_on_film(tab, center_of(cells[cells.size - 1 - k])) == :gold
  }
}

test "the film opens as stripes of gold and ink" {
  set_time_limit(300s)
  tab = open_page("/?seed=1", :small)
  wait_and_draw(tab, 1s)
  expect_oil_of(tab, twin_after(1))
  expect not tab.is_visible("This page needs a browser with WebGPU.")
}

test "forks and loose ends are marked where they are, and counted, and flash as they cancel" {
  set_time_limit(300s)
  tab = open_page("/?seed=1", :small)
  wait_and_draw(tab, 3s)
  marks = twin_after(3).marks
  for (kind, look) in [(Kind.fork, Look.mint), (Kind.loose_end, Look.pink)] {
    shown = plain_marks(marks).filter(mark => mark.kind == kind)
    expect shown.size > 2 and shown.all(mark => look_on_film(tab, mark.at) == look)
  }

  flashes =
    marks.flashes.filter(flash => 0.24 < flash.progress < 0.33 and is_in_the_clear(flash.at))
  expect flashes.size > 0 and flashes.all(flash => look_on_film(tab, flash.at) == :white)

  expect card(tab) == card_for(marks)
}

fn press_with(tab: BrowserTab, tool: Str, x: F64) {
  tab.click(tool)
  tab.point_at(canvas, x, 160.0)
  tab.pointer_down()
  wait(400ms)
  tab.pointer_up()
}

test "each tool shows where it's used" {
  set_time_limit(300s)
  tab = open_page("/?seed=1", :small)
  tab.click("Marks")
  press_with(tab, "Post", 100.0)
  tab.click("Paint")
  tab.type("Share of gold", "39")
  press_with(tab, "Paint", 220.0)
  wait(2s)
  press_with(tab, "Warm", 380.0)
  tab.click("Comb")
  tab.point_at(canvas, 520.0, 160.0)
  wait_and_draw(tab, 20ms)
  expect look_at(tab, 100, 160) == :white

  // Stripes would be about half gold.
  painted = List.filled_by(49, k => look_at(tab, 202 + k % 7 * 6, 142 + k / 7 * 6))
  expect 0 < painted.count(look => look == :gold) < 15
  for x in 372..388 { expect tab.color_at(canvas, F64(x), 160.0).r > 180 }
  expect look_at(tab, 520, 160) == :white and look_at(tab, 520, 175) == :white
}

test "a post stays where it's tapped until Pull rubs it out, in a wide window or a tall one" {
  set_time_limit(300s)
  tab = open_unmarked("Post", shape: each(Shape.small, :tall))
  taps = [(60, 180), (120, 180), (150, 180), (300, 140)]
  expect posts_among(tab, taps) == []
  for (x, y) in taps { stroke(tab, [(F64(x), F64(y))]) }
  wait(1s)
  expect posts_among(tab, taps) == taps

  // This passes over the second post, and 15 cells from the third.
  tab.click("Pull")
  stroke(tab, [(120.0, 130.0), (120.0, 230.0)])
  expect posts_among(tab, taps) == [(60, 180), (150, 180), (300, 140)]
}

test "stripes follow a drag of the comb, in a wide window or a tall one" {
  set_time_limit(300s)
  tab = open_unmarked("Comb", shape: each(Shape.small, :tall))
  (from, heading) = (vec2(60, 110), vec2(12, 5) / 13)
  stroke(tab, [(60.0, 110.0), (300.0, 210.0)])
  tab.hover("Marks")
  wait_and_draw(tab, 2s)

  // Stripes are 15 pixels apart, and one of gold runs down the middle of the stroke.
  for along in 2..=4 {
    for half_stripe in -4..=4 {
      at = from + vec2(F32(along) * 45, F32(half_stripe) * 7.5).rotate(heading)
      look = look_at(tab, at.x.to_int_clamped(), at.y.to_int_clamped())
      expect look == if half_stripe % 2 == 0 { :gold } else { :ink }
    }
  }
}

// Drags the tool along each of these rows of a large window.
fn stroke_rows(tab: BrowserTab, tool: Str, rows: [F64]) {
  tab.click(tool)
  for y in rows { stroke(tab, [(100.0, y), (1000.0, y)]) }
}

test "no flaws are marked among dots, where posts have been pulled" {
  set_time_limit(1200s)
  tab = open_page("/?seed=7", :large)
  wait(10s)
  tab.click("Pause")
  rows = [180.0, 280.0, 380.0, 480.0]
  stroke_rows(tab, "Post", rows)
  tab.click("Paint")
  tab.type("Share of gold", each("59", "41"))
  zigzag = List.filled_by(18, k => (F64((k + 1) / 2 % 2) * 1099, F64(k / 2) * 84))
  stroke(tab, [(550.0, 340.0)] + zigzag)
  tab.click("Play")
  wait(5s)
  no_flaws: List<Text> = ["0 forks", "0 loose ends", "163 pairs canceled"]
  expect card(tab) == no_flaws
  stroke_rows(tab, "Pull", rows)
  wait(1s)
  expect card(tab) == no_flaws

  // The rest of the time is quicker to play without the page.
  var pulled = saved_film(tab).world
  expect pulled.oils.posts().is_empty()
  for _ in 0..30 * 60 {
    pulled.step(opening_heat)
    expect pulled.marks.all.is_empty() and pulled.marks.flashes.is_empty()
  }

  expect card_for(pulled.marks) == no_flaws
}
