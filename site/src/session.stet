// Runs the page's one studio: it opens the first film, carries out each request, and has the result
// shown and kept.
import browser
import router
import ./dock
import ./film { Film }
import ./input
import ./keeper
import ./kept { Kept }
import ./picture { take_picture }
import ./relief { calm_freshness }
import ./requests { Request }
import ./saving
import ./screen
import ./seeds { random_seed, seed_of }
import ./status { Status }
import ./studio { Studio }
import ./toolbar { Command }
import ./world { World }

const step_ms = 1000.0 / 60.0

// Frames come a little early or late. Starting with this much time in hand means that on a 60 Hz
// screen each of them still gets one step.
const slack_ms = step_ms / 4.0

// A slow machine gets a slower world, since catching up would only make its frames later. So the
// time in hand stops short of a second step, by the same slack.
const most_unspent_ms = 2.0 * step_ms - slack_ms

pub var status = Status {}

task run_studio {
  // There's only ever one studio, so nothing that a person has made in it is thrown away.
  claim Studio.new.calls.size <= 1

  seed = router.query("seed")
  Kept { film, is_paused } = await first_film(seed)
  var studio = Studio(film, is_paused)
  screen.show(studio, 1)
  loop {
    @status = Status.of(studio)
    await until requests.are_waiting or keeper.is_due
    for request in requests.take_all() { carry_out(edit studio, request) }
    if seed is none and keeper.is_due {
      keeper.keep(studio.film, studio.is_paused, studio.is_in_stroke)
    }
  }
}

// An address such as /?seed=7 always opens with the same film, and leaves the kept one alone.
fn first_film(seed: Text?) -> Kept {
  if seed is some(text) {
    return Kept { film: fresh_film(seed_of(text)), is_paused: false }
  }

  await keeper.start() else Kept { film: fresh_film(random_seed()), is_paused: false }
}

fn fresh_film(seed: u32) -> Film { Film { world: World(seed) } }

// There are 60 ticks a second while the film can be seen, whatever the screen's own rate.
task request_ticks {
  var last_frame = await Window.next_frame(), unspent = slack_ms
  loop {
    now = await Window.next_frame()
    unspent = min(unspent + now - last_frame, most_unspent_ms)
    last_frame = now
    if not screen.is_shown or unspent < step_ms { continue }

    unspent -= step_ms
    requests.add(:tick)
  }
}

// A key can ask for a command whose button is disabled.
pub fn request_command(command: Command) {
  if toolbar.is_enabled(command, @status, screen.is_shown) { requests.add(:command(command)) }
}

fn carry_out(edit studio: Studio, request: Request) {
  match request {
    :tick => tick(edit studio)
    :move_hand(tool, to, is_pressed) => {
      studio.choose(tool, dock.paint)
      studio.move_hand(to, is_pressed)
    }
    :let_go => if studio.is_in_stroke {
      studio.let_go()
      after_work()
    }
    :set_heat(heat) => {
      studio.set_heat(heat, Clock.monotonic())
      after_work()
    }
    :open(contents) => if saving.open(edit studio, contents) { after_command(studio) }
    :command(command) => carry_out_command(edit studio, command)
  }
}

fn tick(edit studio: Studio) {
  studio.choose(dock.tool, dock.paint)
  studio.rest_hand()
  studio.step()
  keeper.note_frame(studio.is_paused)

  // A paused film is drawn just as it is, or it would go on blending for a few frames.
  screen.show(studio, if studio.is_paused { 1 } else { calm_freshness })
}

fn carry_out_command(edit studio: Studio, command: Command) {
  match command {
    :pause => studio.set_paused(true)
    :play => studio.set_paused(false)
    :undo => studio.undo()
    :redo => studio.redo()
    :new_film => start_new_film(edit studio)

    // These two only read the film, so they aren't work.
    :picture => return take_picture(studio)
    :save => return saving.save(studio.film)
  }

  after_command(studio)
}

// The first step counts the new film's flaws, so that the card has them at once.
fn start_new_film(edit studio: Studio) {
  studio.bring_in(fresh_film(random_seed()), false)
  studio.step()
}

// *Work* is an action, an Undo, a Redo, Pause or Play.
fn after_work() {
  saving.dismiss_refusal()
  keeper.note_work()
}

// A command is work that may have replaced the film, which ends any stroke and has to show at once.
fn after_command(studio: Studio) {
  if not studio.is_in_stroke { input.forget_holder() }
  after_work()
  screen.show(studio, 1)
}
