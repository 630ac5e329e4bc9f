// The Picture command.
import test_tabs { wait }
import ./page_helpers { canvas, look_at, open_unmarked, picture_from, stroke }

with test_tabs

test "a picture is the window's size, and has the posts and any marks, but never the tool" {
  set_time_limit(300s)
  tab = open_unmarked("Comb")
  wait(600ms)
  _ = picture_from(tab)
  tab.click("Pause")
  plain = picture_from(tab)
  expect plain.be32(16) == 610 and plain.be32(20) == 367

  // The keys leave the tool in sight, where the pointer would leave the film for the menu.
  tab.press_in(canvas, "right")
  expect picture_from(tab) == plain
  tab.set_gpu_drawing(true)
  wait(40ms)
  tab.set_gpu_drawing(false)
  expect look_at(tab, 313, 183) == :white
  tab.click("Marks")
  expect picture_from(tab) != plain
  tab.click("Marks")
  tab.click("Post")
  stroke(tab, [(300.0, 160.0)])
  expect picture_from(tab) != plain
  tab.click("Undo")
  expect picture_from(tab) == plain
}
