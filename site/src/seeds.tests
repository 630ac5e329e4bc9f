// Which film an address with a seed opens. keeper.tests has that it leaves the kept film alone.
import test_tabs { BrowserTab, open_blank_tab, wait }
import ./page_helpers { card, open_page, saved_film }
import ./world { World }

with test_tabs

// With no GPU the film never plays, so Save gives it just as it opened.
fn world_at(tab: BrowserTab, address: Str) -> World {
  tab.visit(address)
  saved_film(tab).world
}

test "each seed always opens the same film, and no other's, and a whole number's is as it was" {
  set_time_limit(600s)
  tab = open_blank_tab()
  var worlds = List<World>()
  for query in ["seed=tiger", "seed=lion", "seed=7.5", "seed=%E8%99%8E", "seed=%FF%", "a=1&seed"] {
    world = world_at(tab, "/?{query}")
    expect world == world_at(tab, "/?{query}") and not worlds.has(world)
    worlds.push(world)
  }

  for (text, seed) in [("007", 7), ("%2B7", 7), ("4294967303", 7), ("-1", 4294967295)] {
    expect world_at(tab, "/?seed={text}") == World(u32(seed))
  }
}

test "a seed that's a word, or empty, always has the same card after 10 seconds" {
  set_time_limit(600s)
  (seed, forks, loose_ends, pairs) = each(("tiger", 40, 45, 188), ("", 63, 45, 187))
  tab = open_page("/?seed={seed}", :large)
  wait(10s)
  expect card(tab) == ["{forks} forks", "{loose_ends} loose ends", "{pairs} pairs canceled"]
}
