// The page: it steps the world 60 times a second, and draws it.
import browser
import bytes
import router
import widgets/shortcuts
import ./card { Card }
import ./cost { is_melting }
import ./dock { Dock }
import ./film { Film }
import ./film_file
import ./hand { Hand }
import ./input { FilmCanvas }
import ./keeper
import ./kept { Kept }
import ./kept_file
import ./oils { Oils }
import ./picture { take_picture }
import ./relief { calm_freshness }
import ./requests { Request }
import ./saving
import ./screen
import ./seeds { random_seed, seed_of }
import ./status { Status }
import ./studio { Studio }
import ./toolbar { Command, Toolbar }
import ./world { World }

// Once the world is made, oil is only swapped in a step, at the heat that the slider is set to.
claim never uses Oils.try_swap except [World.new, World.step]
claim never uses World.step except [Studio.step]

// The film is only ever touched by the hand, and its posts and paint only changed by a touch.
claim never uses World.touch except [Hand.move_to, Hand.rest]
claim never uses Oils.set_post except [World.touch]
claim never uses Oils.paint except [World.touch]

// The studio has the only hand, and its film is replaced only by Undo, Redo, Open or New film.
claim never uses Hand.move_to except [Studio.move_hand]
claim never uses Hand.rest except [Studio.move_hand, Studio.rest_hand]
claim never uses Studio.new except [work]
claim never uses Studio.bring_in except [saving.open, start_afresh]

// A film that's brought in is a fresh one, or else comes whole from a saved or a kept one.
claim never uses World.new except [first_film, start_afresh]
claim never uses bytes.try_decode except [film_file.read]
claim never uses film_file.read except [saving.open, keeper.start]

// There's one way to replace the kept film, and it first looks for work that this page never had.
claim never uses Storage.set_file except [kept_file.write]
claim never uses kept_file.write except [keeper.keep]

// An address with a seed, whatever that is, neither reads nor replaces the kept film.
claim before keeper.start() { router.query("seed") returned none }
claim before keeper.keep(_, _, _) { router.query("seed") returned none }

const step_ms = 1000.0 / 60.0

// Frames come a little early or late. Starting with this much time in hand means that on a 60 Hz
// screen each of them still gets one step.
const slack_ms = step_ms / 4.0

// A slow machine gets a slower world, since catching up would only make its frames later. So the
// time in hand stops short of a second step, by the same slack.
const most_unspent_ms = 2.0 * step_ms - slack_ms

var status = Status {}

// An address such as /?seed=7 always opens with the same film, and leaves the kept one alone.
fn first_film(seed: Text?) -> Kept {
  if seed is some(text) { return fresh_film(seed_of(text)) }
  await keeper.start() else fresh_film(random_seed())
}

fn fresh_film(seed: u32) -> Kept { Kept { film: Film { world: World(seed) }, is_paused: false } }

task request_ticks {
  var last_frame = await Window.next_frame(), unspent = slack_ms
  loop {
    now = await Window.next_frame()
    unspent = min(unspent + now - last_frame, most_unspent_ms)
    last_frame = now
    if not screen.is_shown or unspent < step_ms { continue }

    unspent -= step_ms
    requests.add(:tick)
  }
}

task work {
  // There's only ever one studio, so nothing that a person has made in it is thrown away.
  claim Studio.new.calls.size <= 1

  seed = router.query("seed")
  Kept { film, is_paused } = await first_film(seed)
  var studio = Studio(film, is_paused)
  screen.show(studio, 1)
  loop {
    @status = Status.of(studio)
    await until requests.are_waiting or keeper.is_due
    for request in requests.take_all() { carry_out(edit studio, request) }
    if seed is none and keeper.is_due {
      keeper.keep(studio.film, studio.is_paused, studio.is_in_stroke)
    }
  }
}

fn carry_out(edit studio: Studio, request: Request) {
  match request {
    :tick => {
      studio.choose(dock.tool, dock.paint)
      studio.rest_hand()
      studio.step()
      keeper.note_frame(studio.is_paused)

      // A paused film is drawn just as it is, or it would go on blending for a few frames.
      screen.show(studio, if studio.is_paused { 1 } else { calm_freshness })
    }
    :move_hand(tool, to, is_pressed) => {
      studio.choose(tool, dock.paint)
      studio.move_hand(to, is_pressed)
    }
    :let_go => if studio.is_in_stroke {
      studio.let_go()
      note_change()
    }
    :set_heat(heat) => {
      studio.set_heat(heat, Clock.monotonic())
      note_change()
    }
    :open(contents) => if saving.open(edit studio, contents) { show_change(studio) }
    :command(command) => obey(edit studio, command)
  }
}

fn obey(edit studio: Studio, command: Command) {
  match command {
    :pause => studio.set_paused(true)
    :play => studio.set_paused(false)
    :undo => studio.undo()
    :redo => studio.redo()
    :new_film => start_afresh(edit studio)
    :picture => return take_picture(studio)
    :save => return saving.save(studio.film)
  }

  show_change(studio)
}

// The first step counts the new film's flaws, so that the card has them at once.
fn start_afresh(edit studio: Studio) {
  studio.bring_in(fresh_film(random_seed()).film, false)
  studio.step()
}

// The person has ended an action, or has undone, redone, paused or played.
fn note_change() {
  saving.dismiss_refusal()
  keeper.note_work()
}

fn show_change(studio: Studio) {
  // If the film was replaced under a tool, whatever was holding that has to press again.
  if not studio.is_in_stroke { input.forget_holder() }
  note_change()
  screen.show(studio, 1)
}

fn ask_for(command: Command) {
  if toolbar.is_enabled(command, @status, screen.is_shown) { requests.add(:command(command)) }
}

view Page() {
  var listener = shortcuts.Listener()

  // The browser's menu may swallow a release, so the tool is let go as it opens.
  <main
    class="dark"
    on.contextmenu={input.let_go()}
    on.keydown={if @listener.press(event, toolbar.keys) is some(command) { ask_for(command) }}
  >
    <FilmCanvas/>
    <Card counts={screen.counts} is_set_to_melt={is_melting(@status.heat)}/>
    <Dock heat={@status.heat} on.heat={requests.add(:set_heat(value))}/>
    <Toolbar
      is_shown={screen.is_shown}
      status={@status}
      on.command={ask_for(value)}
      on.open={saving.read_chosen(value)}
    />
    <div class="notices" role="alert">
      if saving.was_file_refused { <p class="panel">"That isn't a saved film."</p> }
      if keeper.is_in_trouble {
        <p class="panel">"This browser can't keep the film. Use Save."</p>
      }
      if keeper.is_outdated {
        <p class="panel">"Newer work is kept. Reload to see it, or Save this film."</p>
      }
    </div>
    if screen.has_gpu == false {
      <p class="no-gpu">"This page needs a browser with WebGPU."</p>
    }
  </main>
}
