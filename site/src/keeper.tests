import random
import test_tabs { BrowserTab, becomes_true, role, wait }
import ./kept { pack }
import ./kept_file { key }
import ./page_helpers {
  Shape, canvas, card, counts_forks, lay_fence, notices, open_file, open_page, pick, post_count,
  posts_among, saved_file, saved_film, stroke,
}
import ./world

with test_tabs

const warning = "This browser can't keep the film. Use Save."
const notice = "Newer work is kept. Reload to see it, or Save this film."

fn open_home(shape: Shape = :small) -> BrowserTab {
  tab = open_page("/", shape)
  slow_down(tab)
  tab
}

fn go_to(tab: BrowserTab, address: Str) {
  tab.visit(address)
  tab.set_gpu_drawing(false)
  slow_down(tab)
}

// A few frames a second make these long waits quick. This also gives the page time to load.
fn slow_down(tab: BrowserTab) {
  tab.set_frame_rate(10)
  wait(300ms)
}

fn place_post(tab: BrowserTab, x: F64) {
  tab.click("Post")
  stroke(tab, [(x, 160.0)])
}

fn kept_by(tab: BrowserTab) -> Kept? { unpack((try tab.stored_file(key)).body) }

fn kept_age(tab: BrowserTab) -> Int { kept_by(tab)?.film.world.age else 0 }

test "a paused film is there after a reload, and after a visit to a seed" {
  set_time_limit(300s)
  tab = open_home()
  place_post(tab, 300.0)
  tab.click("Pause")
  wait(1s)
  (file, counts) = (saved_file(tab), card(tab))
  go_to(tab, "/")
  expect tab.is_visible("Play") and tab.is_disabled("Undo") and tab.is_disabled("Redo")
  expect saved_file(tab) == file and card(tab) == counts and counts_forks(tab)

  go_to(tab, "/?seed=7")
  expect tab.is_visible("Pause") and saved_film(tab).world.oils.posts().is_empty()
  stroke(tab, [(100.0, 160.0), (400.0, 160.0)])
  wait(10s)
  go_to(tab, "/")
  expect tab.is_visible("Play") and saved_file(tab) == file

  tab.set_frame_rate(60)
  wait(100ms)
  tab.click("Marks")
  expect posts_among(tab, [(300, 160)]).size == 1
  pick(tab, "New film")
  expect tab.is_visible("Pause") and card(tab)[2] == "0 pairs canceled"
  expect posts_among(tab, [(300, 160)]).is_empty()
  tab.click("Undo")
  expect posts_among(tab, [(300, 160)]).size == 1
}

// Gives it a second, and then what's kept is just what's shown.
fn expect_kept(tab: BrowserTab) {
  wait(1s)
  expect kept_by(tab) == Kept { film: saved_film(tab), is_paused: true }
}

test "the film is kept within a second of each kind of change" {
  set_time_limit(300s)
  tab = open_home()
  tab.click("Pause")
  expect_kept(tab)
  tab.add_file("first.film", "", saved_file(tab))
  for x in [300.0, 340.0, 380.0] { place_post(tab, x) }
  expect_kept(tab)
  for heat in 50..55 { tab.type("Heat", "{heat}") }
  expect_kept(tab)
  for button in ["Undo", "Redo"] {
    tab.click(button)
    expect_kept(tab)
  }

  open_file(tab, "first.film")
  expect_kept(tab)
  tab.click("Play")
  wait(1s)
  expect kept_by(tab)?.is_paused == false
  first = kept_by(tab)
  pick(tab, "New film")
  wait(1s)
  expect kept_age(tab) <= 6 and kept_by(tab) != first
}

test "a film is kept every 5 seconds while it plays, and comes back playing" {
  set_time_limit(300s)
  tab = open_home()
  for _ in 0..2 {
    wait(5100ms)
    expect kept_age(tab) > saved_film(tab).world.age - 10
  }

  age = kept_age(tab)
  go_to(tab, "/")
  expect tab.is_visible("Pause") and age < saved_film(tab).world.age <= age + 20
}

test "a second tab opens with the first's film, and neither changes the other's" {
  set_time_limit(300s)
  first = open_home()
  first.click("Pause")
  wait(1s)
  second = open_home()
  untouched = saved_file(first)
  expect saved_file(second) == untouched
  place_post(second, 300.0)
  wait(6s)
  expect_kept(second)
  expect saved_file(first) == untouched

  first.click("Play")
  wait(1s)
  expect kept_by(first)?.is_paused == true and second.is_visible("Play")
  expect first.is_visible("Pause") and first.is_visible(notice)
  first.hide()
  place_post(second, 340.0)
  wait(6s)
  expect_kept(second)
  expect saved_film(second).world.oils.posts().size == 2
}

fn expect_paused_fence(tab: BrowserTab) {
  expect tab.is_visible("Play") and post_count(tab) == 27 and not tab.is_visible(notice)
}

test "a forgotten tab keeps nothing over newer work, and says so, and can still be saved" {
  set_time_limit(600s)
  first = open_home(shape: :large)
  wait(10s)
  first.hide()
  second = open_home(shape: :large)
  second.click("Pause")
  lay_fence(second)
  wait(3s)
  second.close()

  first.show()
  wait(6s)
  expect first.is_visible("Pause") and post_count(first) == 0 and first.is_visible(notice)
  place_post(first, 550.0)
  expect post_count(first) == 1
  wait(3s)
  expect notices(first) == [notice]
  go_to(first, "/")
  expect_paused_fence(first)
}

test "a page that's shut out shows a refusal above its notice, and New film takes down only that" {
  set_time_limit(600s)
  first = open_home(shape: :large)
  first.click("Pause")
  wait(2s)
  second = open_home(shape: :large)
  lay_fence(second)
  wait(2s)
  place_post(first, 550.0)
  wait(2s)
  first.add_file("empty.film", "", [])
  open_file(first, "empty.film")
  expect notices(first) == ["That isn't a saved film.", notice]

  pick(first, "New film")
  wait(6s)
  expect notices(first) == [notice] and notices(second) == []
  expect_paused_fence(open_home(shape: :large))
}

test "of two windows that only play, the first to be worked in shuts the other out" {
  set_time_limit(900s)
  tabs = [open_home(shape: :large), open_home(shape: :large)]
  for tab in tabs { tab.set_frame_rate(2) }
  wait(20s)
  expect not tabs.any(tab => tab.is_visible(notice))
  worked = each(0, 1)
  tabs[worked].click("Pause")
  lay_fence(tabs[worked])
  wait(6s)
  expect tabs[1 - worked].is_visible(notice) and not tabs[worked].is_visible(notice)
  expect_paused_fence(open_home(shape: :large))
}

test "a stroke that's kept before it's over shuts another page out too" {
  set_time_limit(300s)
  (other, held) = (open_home(), open_home())
  for tab in [other, held] { tab.set_frame_rate(2) }
  other.hide()
  held.click("Post")
  held.finger_down(canvas, 300.0, 160.0)
  wait(6s)
  held.close()
  other.show()
  wait(1s)
  expect other.is_visible(notice) and kept_by(other)?.film.world.oils.posts().size == 1
}

test "a seed that isn't a small whole number neither shows nor replaces the kept film" {
  set_time_limit(600s)
  tab = open_home(shape: :large)
  tab.click("Pause")
  lay_fence(tab)
  wait(2s)
  for seed in ["tiger", "7.5", "99999999999999999999", ""] {
    go_to(tab, "/?seed={seed}")
    expect tab.is_visible("Pause") and post_count(tab) == 0
    pick(tab, "New film")
    tab.click("Pause")
    wait(2s)
    go_to(tab, "/")
    expect_paused_fence(tab)
  }
}

type Deed = set_heat | place_post | undo_or_redo | pause_or_play | leave_alone | hide | reload

// What work changes, and playing doesn't.
data Work { heat: Int = 48, posts: List<Int> = [], is_paused: Bool = false }

fn work_in(film: Film, is_paused: Bool) -> Work {
  Work { heat: film.heat, posts: film.world.oils.posts().map(post => Int(post)), is_paused }
}

// Returns whether it was work.
fn act(tab: BrowserTab, deed: Deed, turn: Int) -> Bool {
  match deed {
    :set_heat => tab.type("Heat", "{50 + turn}")
    :place_post => place_post(tab, 240.0 + F64(turn) * 10)
    :undo_or_redo => {
      button = if tab.is_enabled("Redo") { "Redo" } else { "Undo" }
      if tab.is_disabled(button) { return false }
      tab.click(button)
    }
    :pause_or_play => tab.click(if tab.is_visible("Play") { "Play" } else { "Pause" })
    :leave_alone => wait(5s)
    :hide => {
      tab.hide()
      wait(5s)
      tab.show()
    }
    :reload => go_to(tab, "/")
  }

  deed is not (:leave_alone | :hide | :reload)
}

test "whatever three pages do, work is kept or said not to be, and none is lost to an old page" {
  set_time_limit(900s)
  var rng = random.new(each(1, 2)), latest = Work {}, is_old = [false; 3]
  tabs = [open_home(), open_home(), open_home()]
  for turn in 0..30 {
    for tab in tabs { tab.set_frame_rate(2) }
    (k, deed) = (rng.below(3), Deed.all[rng.below(Deed.all.size)])
    was_work = act(tabs[k], deed, turn)
    wait(1s)
    is_paused = tabs[k].is_visible("Play")
    if deed == :reload {
      is_old[k] = false
      expect work_in(saved_film(tabs[k]), is_paused) == latest
    } else if is_old[k] {
      would_have_kept = was_work or (deed == :leave_alone and not is_paused)
      if would_have_kept { expect tabs[k].is_visible(notice) }
    } else if was_work {
      latest = work_in(saved_film(tabs[k]), is_paused)
      for other in 0..3 { is_old[other] = other != k }
    }

    expect (kept_by(tabs[k]).map(kept => work_in(kept.film, kept.is_paused)) else Work {}) == latest
    for other in 0..3 { expect is_old[other] or notices(tabs[other]).is_empty() }
  }
}

test "if what's kept can't be read, a fresh film starts" {
  set_time_limit(300s)
  tab = open_home()
  place_post(tab, 300.0)
  tab.click("Pause")
  wait(1s)
  good = (tab.stored_file(key) else panic("a paused film is kept")).body
  for bad in [List<u8>(), good[..good.size / 2], [2] + good[1..]] {
    tab.store_file(key, bad)
    go_to(tab, "/")
    expect tab.is_visible("Pause") and saved_film(tab).world.oils.posts().is_empty()
    expect not tab.is_visible(warning)
    tab.click("Pause")
    expect_kept(tab)
  }
}

test "the page says so while the browser can't keep the film, playing or paused" {
  set_time_limit(300s)
  tab = open_home()
  tab.set_storage_full(true)
  place_post(tab, 300.0)
  wait(1s)
  earlier = saved_film(tab).world
  expect tab.is_visible(warning) and earlier.oils.posts().size == 1
  wait(6s)
  expect tab.is_visible(warning) and saved_film(tab).world.age > earlier.age
  if each(false, true) {
    tab.click("Pause")
    wait(1s)
  }

  tab.set_storage_full(false)
  expect becomes_true(6s, () => not tab.is_visible(warning))
  expect kept_by(tab)?.film.world.oils.posts() == earlier.oils.posts()
}

test "with no GPU only Save works, and it saves the kept film, which isn't lost" {
  set_time_limit(300s)
  tab = test_tabs.open_tab("/")
  kept = Kept { film: Film { world: world.blank(), heat: 7 }, is_paused: false }
  tab.store_file(key, pack(kept.film, kept.is_paused))
  go_to(tab, "/")
  expect saved_film(tab) == kept.film
  tab.type("Heat", "160")
  tab.press("ctrl+z")
  stroke(tab, [(300.0, 160.0)])
  wait(12s)
  expect kept_by(tab) == kept and tab.value("Heat") == "160"
  expect ["Pause", "Undo", "Redo"].all(button => tab.is_disabled(button))
  tab.click("More")
  expect ["Open", "Picture", "New film"].all(item => tab.is_disabled(role(:menuitem, item)))
}

test "work that has waited 5 seconds for a GPU gets the warning, until it's kept" {
  set_time_limit(300s)
  tab = open_page("/", :small)
  tab.lose_gpu(missing_for: 13s)
  wait(6s)
  expect not tab.is_visible(warning)

  // More work doesn't put the warning off.
  for heat in 50..57 {
    tab.type("Heat", "{heat}")
    wait(700ms)
  }

  expect not tab.is_visible(warning)
  wait(200ms)
  expect tab.is_visible(warning) and kept_by(tab) is none
  expect becomes_true(5s, () => not tab.is_visible(warning)) and kept_by(tab)?.film.heat == 56
}

test "work that goes on and on gets no warning while it's being kept" {
  set_time_limit(300s)
  tab = open_home()
  tab.click("Pause")
  for heat in 50..85 {
    tab.type("Heat", "{heat}")
    wait(200ms)
    expect not tab.is_visible(warning)
  }

  expect_kept(tab)
}
