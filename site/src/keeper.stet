// Decides when the film is kept in the browser, and when to warn that it isn't. kept.stet has its
// bytes, packer.stet makes them without holding up the page, and kept_file.stet stores them.
import ./film { Film }
import ./kept { Kept, unpack }
import ./kept_file
import ./packer { new_packer }

const period = 5s

// This leaves time to keep the next change within a second, and keeps a slider's drag smooth.
const rest = 400ms

const longest_holdup = 5s

pub var has_failed = false

// Nothing is kept until `fetch` has looked at what's there. If the browser couldn't read that, it
// may be a good film all the same, so it's `sparing` that until the person does something. Once it
// finds work that this page never had, it's `outdated` for good.
type Mode = off | fetching | sparing | on | outdated

var mode = Mode.off
pub live is_outdated = @mode == :outdated
live packing = new_packer(@mode == :on)

var has_unstamped_work = false
var has_been_shown = false
var is_wanted = false
var kept_at = Clock.monotonic()

// Whether a try at keeping has begun since the last one that succeeded.
var is_unfinished = false
var times_kept = 0

// A film that has never been seen mustn't replace the kept one.
pub live is_due = @is_wanted and @mode == :on and @has_been_shown and not keep.running

pub fn fetch() -> Kept? {
  @mode = :fetching
  contents = await kept_file.read()
  @has_failed = contents is none
  @mode = if @has_failed { :sparing } else { :on }
  unpack(try contents)
}

pub fn note_work() {
  (@is_wanted, @has_unstamped_work) = (true, true)
  if @mode == :sparing { @mode = :on }
}

// This goes by frames, since a hidden tab has none, and has nothing new to keep.
pub fn note_frame(is_paused: Bool) {
  @has_been_shown = true
  if not is_paused and Clock.monotonic() - @kept_at >= period { @is_wanted = true }
}

// A stroke that isn't over is work too.
pub action keep(film: Film, is_paused: Bool, is_in_stroke: Bool) {
  queue if running

  if @has_unstamped_work or is_in_stroke { kept_file.stamp_new_work() }
  (@is_wanted, @has_unstamped_work) = (false, false)
  (@is_unfinished, @kept_at) = (true, Clock.monotonic())
  contents = await @packing.pack(film, is_paused)
  outcome = await kept_file.write(contents)
  @has_failed = outcome == :failed
  if outcome == :written { (@is_unfinished, @times_kept) = (false, @times_kept + 1) }
  if outcome == :outdated { @mode = :outdated }
  await sleep(rest)
}

// This doesn't ask what keeping is waiting for, so it covers any cause.
task warn_of_holdup {
  run while @mode == :fetching or (@mode == :on and (@is_wanted or @is_unfinished))
  restart on @times_kept

  await sleep(longest_holdup)
  @has_failed = true
}

task try_again {
  run while @has_failed
  restart on @kept_at

  await sleep(period)
  @is_wanted = true
}
