// What the card says.
import random
import test_tabs { BrowserTab, becomes_true, open_tab, wait }
import ./page_helpers { canvas, card, counts_forks, open_page }

with test_tabs

// Whether the card gives a number above zero for the forks, the loose ends and the pairs.
fn counts_flaws(tab: BrowserTab) -> Bool {
  [forks, loose_ends, _] = card(tab) else return false
  forks.ends_with(" forks")
    and loose_ends.ends_with(" loose ends")
    and card(tab).all(line => (line.cut(' ').0.to_int() else 0) > 0)
}

test "a melting film is too hot to count, and its flaws aren't canceled" {
  set_time_limit(600s)
  tab = open_page("/?seed=7", :large)
  wait(30s)
  expect card(tab) == ["39 forks", "33 loose ends", "199 pairs canceled"]
  tab.type("Heat", "112")
  wait(1s)
  expect card(tab) == ["Too hot to count", "199 pairs canceled"]

  // The film mustn't be called perfect even for a moment.
  tab.type("Heat", "48")
  wait(20ms)
  expect counts_flaws(tab)
  wait(2s)
  expect counts_flaws(tab)
  tab.type("Heat", "111")
  wait(1s)
  expect counts_flaws(tab)

  pairs = card(tab)[2]
  tab.type("Heat", "160")
  wait(1s)
  expect card(tab) == ["Too hot to count", pairs]
}

test "the card doesn't call the film perfect as the slider comes down from melting" {
  set_time_limit(120s)
  tab = open_page("/?seed=7", :large)
  tab.type("Heat", "112")
  wait(100ms)
  tab.type("Heat", "48")
  expect not card(tab).has("0 forks")
}

// These are on both sides of melting, and the waits are both shorter and longer than a step.
const some_heats = [0, 48, 111, 112, 160]
const some_waits = [0ms, 7ms, 40ms]

test "whenever the card gives counts, they're of flaws that could be seen" {
  set_time_limit(300s)
  tab = open_page("/?seed=7", :large)
  tab.set_frame_rate(144)
  wait(100ms)
  var rng = random.new(1)
  for turn in 0..80 {
    if turn == 60 { tab.lose_gpu() }
    heat = some_heats[rng.below(some_heats.size)]
    tab.type("Heat", "{heat}")
    wait(some_waits[rng.below(some_waits.size)])
    expect card(tab)[0] == "Too hot to count" or (heat < 112 and counts_forks(tab))
  }
}

test "the card goes on counting under the lamp" {
  set_time_limit(300s)
  tab = open_page("/?seed=7", :large)
  wait(2s)
  tab.click("Warm")
  tab.point_at(canvas, 550.0, 340.0)
  tab.pointer_down()
  for _ in 0..30 {
    wait(100ms)
    expect counts_flaws(tab)
  }
}

test "the card is too hot to count at just those heats that the slider calls melting" {
  tab = open_tab("/")
  for heat in 0..=160 {
    tab.type("Heat", "{heat}")
    expect tab.is_visible("Heat: off") == (heat == 0)
    expect tab.is_visible("Heat: melting") == (heat >= 112)
    if heat >= 112 {
      expect card(tab) == ["Too hot to count", "0 pairs canceled"]
    } else {
      expect card(tab) == ["0 pairs canceled"]
    }
  }
}

test "with no GPU, the card has no line for forks or loose ends" {
  tab = open_tab("/")
  expect tab.is_visible("Oils Tied Together") and card(tab) == ["0 pairs canceled"]
  tab.type("Heat", "112")
  expect card(tab) == ["Too hot to count", "0 pairs canceled"]
  tab.type("Heat", "48")
  expect card(tab) == ["0 pairs canceled"]
}

test "the card doesn't call the film perfect as the page opens" {
  set_time_limit(120s)
  tab = open_page("/?seed=7", :large)
  expect card(tab) == ["0 pairs canceled"]
  for _ in 0..12 {
    wait(5ms)
    expect card(tab) == ["0 pairs canceled"] or counts_forks(tab)
  }

  expect counts_forks(tab)
}

test "the card gives no counts until the film is first stepped, and keeps them if the GPU goes" {
  set_time_limit(120s)

  // The GPU goes before the first frame, and the slider moves while it's away.
  tab = open_page("/?seed=7", :large)
  tab.lose_gpu(missing_for: 1s)
  var rng = random.new(each(1, 2))
  for _ in 0..20 {
    heat = some_heats[rng.below(some_heats.size)]
    tab.type("Heat", "{heat}")
    wait(some_waits[rng.below(some_waits.size)])
    expect card(tab).filter(line => line != "Too hot to count") == ["0 pairs canceled"]
    expect card(tab).has("Too hot to count") == (heat >= 112)
  }

  tab.type("Heat", "48")
  expect becomes_true(3s, () => card(tab) != ["0 pairs canceled"]) and counts_forks(tab)
  counts = card(tab)
  tab.lose_gpu()
  wait(3s)
  expect card(tab) == counts
}
