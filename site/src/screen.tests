// What the page does when it has no GPU, or loses the one that it had.
import test_tabs { open_tab, wait }
import ./page_helpers { canvas, look_at, open_unmarked, posts_among, stroke, wait_and_draw }

with test_tabs

test "a browser with no GPU is told so" {
  expect open_tab("/").is_visible("This page needs a browser with WebGPU.")
}

test "posts are still there after the GPU has been away" {
  set_time_limit(120s)
  tab = open_unmarked("Post")
  stroke(tab, [(300.0, 160.0)])
  tab.lose_gpu(missing_for: 1s)
  wait(3s)
  expect posts_among(tab, [(300, 160), (340, 160)]) == [(300, 160)]
}

test "a tool that's let go while the GPU is away stops working" {
  set_time_limit(300s)
  tab = open_unmarked("Warm")
  tab.point_at(canvas, 300.0, 160.0)
  tab.pointer_down()
  wait(50ms)
  tab.lose_gpu(missing_for: 1s)
  wait(50ms)
  tab.pointer_up()
  wait_and_draw(tab, 4s)
  expect not tab.is_visible("This page needs a browser with WebGPU.")

  // The lamp would have melted the ink away.
  expect List.filled_by(8, k => look_at(tab, 288 + k * 3, 150 + k * 3)).has(:ink)
}
