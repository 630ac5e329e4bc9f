import test_tabs { BrowserTab, css, open_blank_tab, open_tab, wait }

with test_tabs

const canvas = css("canvas")

// The window is this size so that a cell is two pixels wide.
fn open_film() -> BrowserTab {
  tab = open_blank_tab()
  tab.add_gpu()
  tab.resize(610, 367)
  tab.visit("/")
  tab
}

// Drawing is slow in a test, so only the last few frames are drawn.
fn run_for(tab: BrowserTab, time: Duration) {
  tab.set_gpu_drawing(false)
  wait(time)
  tab.set_gpu_drawing(true)
  wait(120ms)
}

type Look = gold | ink | other

fn look_at(tab: BrowserTab, x: Int, y: Int) -> Look {
  color = tab.color_at(canvas, F64(x), F64(y))
  if color.r > 130 and Int(color.r) > Int(color.b) + 20 { return :gold }
  if color.r < 80 and color.b < 140 and color.b > color.r { :ink } else { :other }
}

// Looks at every other pixel of a row that's 60 pixels long, which is the width of four stripes.
fn look_across(tab: BrowserTab, x: Int, y: Int) -> List<Look> {
  List.filled_by(30, k => look_at(tab, x + k * 2, y))
}

test "the film opens as stripes of gold and ink" {
  tab = open_film()
  run_for(tab, 1s)
  looks = look_across(tab, 270, 180) + look_across(tab, 270, 130)
  expect looks.count(look => look == :gold) > 18 and looks.count(look => look == :ink) > 18
  expect not tab.is_visible("This page needs a browser with WebGPU.")
}

test "a browser with no GPU is told so" {
  expect open_tab("/").is_visible("This page needs a browser with WebGPU.")
}
