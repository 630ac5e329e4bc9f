// The page's layout, and the claims that hold for all of it. session.stet runs the film.
import browser
import bytes
import router
import widgets/shortcuts
import ./card { Card }
import ./cost { is_melting }
import ./dock { Dock }
import ./film_file
import ./hand { Hand }
import ./input { FilmCanvas }
import ./keeper
import ./kept_file
import ./oils { Oils }
import ./requests
import ./saving
import ./screen
import ./session
import ./studio { Studio }
import ./toolbar { Toolbar }
import ./world { World }

// Once the world is made, oil is only swapped in a step, at the heat that the slider is set to.
claim never uses Oils.try_swap except [World.new, World.step]
claim never uses World.step except [Studio.step]

// The film is only ever touched by the hand, and its posts and paint only changed by a touch.
claim never uses World.touch except [Hand.move_to, Hand.rest]
claim never uses Oils.set_post except [World.touch]
claim never uses Oils.paint except [World.touch]

// The studio has the only hand, and its film is replaced only by Undo, Redo, Open or New film.
claim never uses Hand.move_to except [Studio.move_hand]
claim never uses Hand.rest except [Studio.move_hand, Studio.rest_hand]
claim never uses Studio.new except [session.run_studio]
claim never uses Studio.bring_in except [saving.open, session.start_new_film]

// A film that's brought in is a fresh one, or else comes whole from a saved or a kept one.
claim never uses World.new except [session.first_film, session.start_new_film]
claim never uses bytes.try_decode except [film_file.read]
claim never uses film_file.read except [saving.open, keeper.start]

// There's one way to replace the kept film, and it first looks for work that this page never had.
claim never uses Storage.set_file except [kept_file.write]
claim never uses kept_file.write except [keeper.keep]

// An address with a seed, whatever that is, neither reads nor replaces the kept film.
claim before keeper.start() { router.query("seed") returned none }
claim before keeper.keep(_, _, _) { router.query("seed") returned none }

view Page() {
  var listener = shortcuts.Listener()

  // The browser's menu may swallow a release, so the tool is let go as it opens.
  <main
    class="dark"
    on.contextmenu={input.let_go()}
    on.keydown={
      if @listener.press(event, toolbar.keys) is some(command) { session.request_command(command) }
    }
  >
    <FilmCanvas/>
    <Card counts={screen.counts} is_set_to_melt={is_melting(session.status.heat)}/>
    <Dock heat={session.status.heat} on.heat={requests.add(:set_heat(value))}/>
    <Toolbar
      is_shown={screen.is_shown}
      status={session.status}
      on.command={session.request_command(value)}
      on.open={saving.read_chosen(value)}
    />
    <Notices/>
    if screen.has_gpu == false {
      <p class="no-gpu">"This page needs a browser with WebGPU."</p>
    }
  </main>
}

view Notices() {
  <div class="notices" role="alert">
    if saving.was_file_refused { <p class="panel">"That isn't a saved film."</p> }
    if keeper.is_in_trouble {
      <p class="panel">"This browser can't keep the film. Use Save."</p>
    }
    if keeper.is_outdated {
      <p class="panel">"Newer work is kept. Reload to see it, or Save this film."</p>
    }
  </div>
}
