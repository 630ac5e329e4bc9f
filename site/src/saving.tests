// Save and Open.
import test_tabs { wait }
import ./film_file
import ./page_helpers {
  canvas, card, lay_fence, notices, open_file, open_page, open_paused, picture_from, saved_file,
  saved_film, stroke,
}
import ./world { World }

with test_tabs

const refusal = "That isn't a saved film."

test "a file that isn't a whole saved film is refused, and changes nothing" {
  set_time_limit(300s)
  tab = open_paused("Post")
  stroke(tab, [(300.0, 150.0)])
  good = saved_file(tab)
  var changed = copy good
  changed[good.size / 2] ^= 1
  tab.add_file("good.film", "", good)
  tab.add_file("empty.film", "", [])
  tab.add_file("oils.png", "image/png", [0x89, 'P', 'N', 'G', 13, 10, 26, 10, 0, 0, 0, 13])
  tab.add_file("half.film", "", good[..good.size / 2])
  tab.add_file("changed.film", "", changed)
  tab.add_file("long.film", "", good + good + good)
  bad_names = ["empty.film", "oils.png", "half.film", "changed.film", "long.film"]

  for x in [340.0, 380.0] { stroke(tab, [(x, 150.0)]) }
  tab.click("Undo")
  before = saved_file(tab)
  for name in bad_names {
    open_file(tab, name)
    expect tab.is_visible(refusal) and tab.is_visible("Play") and tab.is_enabled("Redo")
  }

  expect saved_file(tab) == before
  tab.click("Undo")
  expect saved_file(tab) == good
  for name in bad_names {
    tab.click("Play")
    expect not tab.is_visible(refusal)
    open_file(tab, name)
    expect tab.is_visible(refusal) and tab.is_visible("Pause") and tab.is_enabled("Redo")
    tab.click("Pause")
  }

  open_file(tab, "half.film")
  for _ in 0..2 {
    tab.click("Play")
    wait(50ms)
    open_file(tab, "half.film")
    open_file(tab, "good.film")
    expect not tab.is_visible(refusal) and tab.is_visible("Play") and tab.is_disabled("Redo")
    expect saved_file(tab) == good
  }
}

test "the refusal of a file stays until the next work" {
  set_time_limit(600s)
  tab = open_page("/?seed=7", :large)
  tab.set_frame_rate(4)
  tab.click("Pause")
  tab.add_file("empty.film", "", [])
  open_file(tab, "empty.film")
  expect notices(tab) == [refusal]

  _ = saved_file(tab)
  _ = picture_from(tab)
  tab.click("Paint")
  tab.type("Share of gold", "59")
  tab.click("Marks")
  tab.hover(canvas)
  tab.press("ctrl+z")
  wait(10s)
  expect notices(tab) == [refusal]
  tab.type("Heat", "60")
  expect notices(tab) == []

  open_file(tab, "empty.film")
  expect notices(tab) == [refusal]
  tab.click("Post")
  stroke(tab, [(300.0, 300.0)])
  expect notices(tab) == []
}

test "an Open lets go of the tool, and can be undone" {
  set_time_limit(120s)
  tab = open_paused("Post")
  other = Film { world: World(2), heat: 7 }
  tab.add_file("other.film", "", film_file.write(other))
  tab.finger_down(canvas, 300.0, 150.0)
  open_file(tab, "other.film")
  tab.finger_move(canvas, 340.0, 150.0)
  tab.finger_up()
  expect tab.value("Heat") == "7" and saved_film(tab) == other
  tab.click("Undo")
  expect tab.value("Heat") == "48" and saved_film(tab).world.oils.posts().size == 1
}

test "a saved film opens in another browser and window, and plays on just the same" {
  set_time_limit(1200s)
  first = open_page("/?seed=7", :large)
  wait(10s)
  for (tool, y) in [("Comb", 200.0), ("Paint", 300.0), ("Post", 400.0), ("Warm", 480.0)] {
    first.click(tool)
    stroke(first, if tool == "Post" { [(500.0, y)] } else { [(300.0, y), (400.0, y)] })
  }

  first.type("Heat", "60")
  first.click("Pause")
  saved = saved_film(first)

  second = open_page("/?seed=1", :phone, browser: "phone")
  second.add_file("oils.film", "", saved_file(first))
  wait(100ms)
  open_file(second, "oils.film")
  expect second.is_visible("Play") and second.value("Heat") == "60"
  expect card(second)[2] == card(first)[2]

  for tab in [first, second] { tab.click("Play") }
  wait(9900ms)
  for tab in [first, second] { tab.click("Pause") }
  end = saved.world.age + 600
  expect played_until(end, saved_film(first)) == played_until(end, saved_film(second))

  second.click("Undo")
  own = saved_film(second)
  expect second.value("Heat") == "48"
    and own == played_until(own.world.age, Film { world: World(1) })
}

// Two tabs' frames aren't quite in step, so their films take the last few steps here.
fn played_until(age: Int, take film: Film) -> Film {
  expect 0 <= age - film.world.age < 20
  while film.world.age < age { film.world.step(film.heat) }
  film
}

// A file begins with the checksum of all the rest.
test "the same work always saves the same bytes, and so does playing on from it" {
  set_time_limit(1200s)
  tab = open_page("/?seed=7", :large)
  wait(10s)
  tab.click("Pause")
  lay_fence(tab)
  tab.click("Paint")
  stroke(tab, [(300.0, 200.0), (800.0, 400.0)])
  tab.click("Pull")
  stroke(tab, [(300.0, 300.0), (550.0, 300.0)])
  tab.click("Comb")
  stroke(tab, [(300.0, 500.0), (800.0, 500.0)])
  file = saved_file(tab)
  expect file.size == 1_063_589 and file.be32(0) == 0xD02E98B0

  // The rest of the time is quicker to play without the page.
  var film = film_file.read(file) else panic("Save writes a film")
  expect film.world.age == 594 and film.world.oils.posts().size == 11
  for _ in 0..594 { film.world.step(film.heat) }
  tab.add_file("later.film", "", film_file.write(film))
  open_file(tab, "later.film")
  expect card(tab) == ["33 forks", "36 loose ends", "200 pairs canceled"]
  expect saved_file(tab).be32(0) == 0x90ADE554
}
