// What the page's tests share: opening a tab, working its controls, and reading what it shows.
import shading { Vec2 }
import test_tabs { BrowserTab, becomes_true, css, open_blank_tab, role, wait }
import ./cost { Heat }
import ./film { Film }
import ./film_file
import ./lens { Lens }
import ./marks { Mark, Marks }
import ./world { World, opening_heat }

pub const canvas = css("canvas")

// In the small window and the tall one, a cell is two pixels wide.
pub table Shape | width: Int | height: Int {
  small         | 610        | 367
  tall          | 367        | 610
  large         | 1100       | 680
  phone         | 390        | 800
}

// Opens a tab that has a GPU. Drawing is slow in a test, so it's off until a test asks for it.
pub fn open_page(address: Str, shape: Shape, browser: Str = "tab") -> BrowserTab {
  tab = open_blank_tab(browser: browser)
  tab.add_gpu()
  tab.resize(shape.width, shape.height)
  tab.visit(address)
  tab.set_gpu_drawing(false)
  tab
}

// A film with no marks or flashes on it, so that only posts and the tool look white.
pub fn open_unmarked(tool: Str, shape: Shape = :small) -> BrowserTab {
  tab = open_page("/?seed=1", shape)
  tab.click("Marks")
  tab.click(tool)
  tab
}

pub fn open_paused(tool: Str) -> BrowserTab {
  tab = open_unmarked(tool)
  wait(100ms)
  tab.click("Pause")
  tab
}

// Presses at the first of these pixels, drags through the rest, and lets go.
pub fn stroke(tab: BrowserTab, pixels: [(F64, F64)]) {
  for k, (x, y) in pixels {
    tab.point_at(canvas, x, y)
    if k == 0 { tab.pointer_down() }
    wait(50ms)
  }

  tab.pointer_up()
}

// In the large window, this lays 27 posts.
pub fn lay_fence(tab: BrowserTab) {
  tab.click("Post")
  stroke(tab, [(300.0, 300.0), (800.0, 300.0)])
}

pub fn pick(tab: BrowserTab, item: Str) {
  tab.click("More")
  tab.click(role(:menuitem, item))
}

// Presses Save, and returns the file.
pub fn saved_file(tab: BrowserTab) -> List<u8> {
  earlier = tab.downloads().size
  pick(tab, "Save")
  expect becomes_true(2s, () => tab.downloads().size > earlier)
  file = tab.downloads()[earlier]
  expect file.name == "oils.film" and file.body.size <= 2_000_000
  file.body
}

pub fn saved_film(tab: BrowserTab) -> Film {
  film_file.read(saved_file(tab)) else panic("Save writes a film")
}

pub fn post_count(tab: BrowserTab) -> Int { saved_film(tab).world.oils.posts().size }

pub fn open_file(tab: BrowserTab, name: Str) {
  tab.type(css("input[type=file]"), name)
  wait(50ms)
}

pub fn picture_from(tab: BrowserTab) -> List<u8> {
  earlier = tab.downloads().size
  tab.press_in("More", "enter")
  tab.set_gpu_drawing(true)
  tab.press_in(role(:menuitem, "Picture"), "enter")
  tab.set_gpu_drawing(false)
  expect becomes_true(2s, () => tab.downloads().size > earlier)
  file = tab.downloads()[earlier]

  // A blank picture would take only a few kilobytes.
  expect file.name == "oils.png" and file.body[1..4] == "PNG" and file.body.size > 100_000
  file.body
}

// Waits for this long with nothing drawn, and then for ten frames that are.
pub fn wait_and_draw(tab: BrowserTab, time: Duration) {
  tab.set_gpu_drawing(false)
  wait(time)
  tab.set_gpu_drawing(true)
  wait(170ms)
}

// Takes the pointer off the film, and draws a few frames.
pub fn stand_back(tab: BrowserTab) {
  tab.hover("Marks")
  tab.set_gpu_drawing(true)
  wait(50ms)
  tab.set_gpu_drawing(false)
}

pub type Look = gold | ink | mint | pink | white | other

pub fn look_at(tab: BrowserTab, x: Int, y: Int) -> Look {
  // This asks for the pixel's center, since its corner may round to the pixel before.
  color = tab.color_at(canvas, F64(x) + 0.5, F64(y) + 0.5)
  if min(color.r, min(color.g, color.b)) > 190 { return :white }
  if color.g > 170 and Int(color.g) > Int(color.r) + 80 { return :mint }
  if color.b > 160 and Int(color.r) > Int(color.g) + 70 { return :pink }
  if color.r > 130 and Int(color.r) > Int(color.b) + 20 { return :gold }
  if color.r < 80 and color.b < 140 and color.b > color.r { :ink } else { :other }
}

// Those of these pixels that are on a post.
pub fn posts_among(tab: BrowserTab, pixels: [(Int, Int)]) -> List<(Int, Int)> {
  stand_back(tab)
  pixels.filter(((x, y)) => look_at(tab, x, y) == :white)
}

// Where posts show along a level line of pixels.
pub fn posts_in_row(tab: BrowserTab, from: Int, to: Int, y: Int) -> List<(Int, Int)> {
  posts_among(tab, List.filled_by((to - from) / 3 + 1, k => (from + k * 3, y)))
}

pub fn card(tab: BrowserTab) -> List<Text> { tab.texts(css(".legend li")) }

pub fn counts_forks(tab: BrowserTab) -> Bool { (card(tab)[0].cut(' ').0.to_int() else 0) > 0 }

pub fn notices(tab: BrowserTab) -> List<Text> { tab.texts(css(".notices p")) }

// How a place on the film looks in the small window.
pub fn look_on_film(tab: BrowserTab, at: Vec2) -> Look {
  look_at(tab, (at.x * 2).to_int_clamped(), (at.y * 2).to_int_clamped())
}

// Whether a place on the film is well away from the window's edges.
pub fn is_in_the_clear(at: Vec2) -> Bool { 10 < at.x < 295 and 30 < at.y < 115 }

// The steps that the page takes in a `wait_and_draw` of 1, 2 or 3 seconds. Its first frame only
// starts the clock, and a test's frames aren't quite a step apart.
pub const steps_in = [69, 129, 188]

// The same world as the page's at seed 1, after as many steps as `wait_and_draw` gives it.
pub fn twin_after(seconds: u8, heat: Heat = opening_heat) -> World {
  var twin = World(1)
  for _ in 0..steps_in[seconds - 1] { twin.step(heat) }
  twin
}

// The marks that are at full strength, and clear of any flash.
pub fn plain_marks(marks: Marks) -> List<Mark> {
  marks.all
    .filter(mark => mark.strength == 1 and is_in_the_clear(mark.at))
    .filter(mark => marks.flashes.all(flash => (flash.at - mark.at).length() > 11))
}

// What the card should say in the small window.
pub fn card_for(marks: Marks) -> List<Text> {
  in_view = marks.all.filter(mark => mark.state == :present and Lens(610.0 / 367).shows(mark.at))
  forks = in_view.count(mark => mark.kind == :fork)
  ["{forks} forks", "{in_view.size - forks} loose ends", "{marks.canceled_pairs} pairs canceled"]
}
