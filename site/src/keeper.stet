// Decides when the film is kept in the browser, and when to warn that it isn't. kept.stet has its
// bytes, packer.stet makes them without holding up the page, and kept_file.stet stores them.
import ./film { Film }
import ./kept { Kept, unpack }
import ./kept_file
import ./packer { new_packer }

// This is how often a playing film is kept, and how often a page that's in trouble tries again.
const period = 5s

// This leaves time to keep the next change within a second, and keeps a slider's drag smooth.
const rest = 400ms

const longest_holdup = 5s

// Keeping is `off` until it's started, and then it first looks at what's there. If the browser
// couldn't read that, it may be a good film all the same, so it's `sparing` that until the person
// does some work. Once it finds work that this page never had, it's `outdated` for good.
type Mode = off | looking | sparing | on | outdated

// A `routine` try only keeps what playing has changed, or what an earlier try failed to.
type Reason = routine | new_work

var mode = Mode.off
var has_been_shown = false

// Why the film is waiting for a try at keeping it, if it is.
var next_try: Reason? = none
var last_try_at = Clock.monotonic()

// Keeping is behind while it's looking, and from when a try is wanted until one succeeds.
var behind_since: MonotonicTime? = none

// Keeping has failed or been held up, and hasn't succeeded since.
pub var is_in_trouble = false

pub live is_outdated = @mode == :outdated

// A film that has never been seen mustn't replace the kept one.
pub live is_due = @next_try is not none and @mode == :on and @has_been_shown and not keep.running

live packing = new_packer(@mode == :on)

// Switches keeping on, and returns what was kept before.
pub fn start() -> Kept? {
  (@mode, @behind_since) = (:looking, Clock.monotonic())
  contents = await kept_file.read()
  @is_in_trouble = contents is none
  @mode = if contents is none { :sparing } else { :on }
  if @next_try is none { @behind_since = none }
  unpack(try contents)
}

pub fn note_work() {
  want_try(:new_work)
  if @mode == :sparing { @mode = :on }
}

// This goes by frames, since a hidden tab has none, and has nothing new to keep.
pub fn note_frame(is_paused: Bool) {
  @has_been_shown = true
  if not is_paused and Clock.monotonic() - @last_try_at >= period { want_try(:routine) }
}

fn want_try(reason: Reason) {
  if @next_try != :new_work { @next_try = reason }
  if @behind_since is none { @behind_since = Clock.monotonic() }
}

// Makes one try. A stroke that isn't over is work too.
pub action keep(film: Film, is_paused: Bool, is_in_stroke: Bool) {
  queue if running

  if @next_try == :new_work or is_in_stroke { kept_file.stamp_new_work() }
  (@next_try, @last_try_at) = (none, Clock.monotonic())
  contents = await @packing.pack(film, is_paused)
  match await kept_file.write(contents) {
    :written => {
      @is_in_trouble = false

      // Work that was done during this try gets the whole of `longest_holdup` for its own.
      @behind_since = if @next_try is none { none } else { Clock.monotonic() }
    }
    :failed => @is_in_trouble = true
    :outdated => (@mode, @is_in_trouble) = (:outdated, false)
  }

  await sleep(rest)
}

// This doesn't ask what keeping is waiting for, so it covers any cause.
task watch_for_holdup {
  run while @behind_since is not none and @mode is :looking | :on
  restart on @behind_since

  await sleep(longest_holdup)
  @is_in_trouble = true
}

task try_again {
  run while @is_in_trouble
  restart on @last_try_at

  await sleep(period)
  want_try(:routine)
}
