// Keeps the film in the browser, as one file.
//
// The file's name is a *stamp*. New work gets a new stamp, and playing on keeps the same one. So a
// page can tell whether what's kept has work that it never had.
import browser
import codec
import ./film { Film }
import ./kept { Kept, unpack }
import ./packer { new_packer }

const key = "film"

// The stamp is kept here as well, for when the browser can't hand over the file.
const spare_stamp_key = "stamp"

const period = 5s

// This leaves time to keep the next change within a second, and keeps a slider's drag smooth.
const rest = 400ms

const longest_holdup = 5s

// The stamp of a film that has only played. A film that was kept before there were stamps has it
// too.
const no_work = "film"

pub var has_failed = false

// Nothing is kept until `fetch` has looked at what's there. If the browser couldn't read that, it
// may be a good film all the same, so it's `sparing` that until the person does something. Once it
// finds work that this page never had, it's `outdated` for good.
type Mode = off | fetching | sparing | on | outdated

var mode = Mode.off
pub live is_outdated = @mode == :outdated
live packing = new_packer(@mode == :on)

// The stamps of all the work that this page has had, with the latest last.
var stamps: List<Text> = [no_work]
var has_unstamped_work = false

var has_been_shown = false
var is_wanted = false
var kept_at = Clock.monotonic()

// Whether a try at keeping has begun since the last one that succeeded.
var is_unfinished = false
var times_kept = 0

// A film that has never been seen mustn't replace the kept one.
pub live is_due = @is_wanted and @mode == :on and @has_been_shown and not keep.running

pub fn fetch() -> Kept? {
  @mode = :fetching
  stored = await Storage.get_file(key)
  @stamps.push(stamp_of(stored))
  contents = match stored {
    :found(file) => await Files.read_bytes(file)
    :missing => some(List<u8>())
    :failed(_) => none
  }

  @has_failed = contents is none
  @mode = if @has_failed { :sparing } else { :on }
  unpack(try contents)
}

fn stamp_of(stored: Storage.get_file) -> Text {
  match stored {
    :found(file) => Files.name(file)
    :missing => no_work
    :failed(_) => Storage.get(:local, spare_stamp_key) else no_work
  }
}

pub fn note_work() {
  (@is_wanted, @has_unstamped_work) = (true, true)
  if @mode == :sparing { @mode = :on }
}

// This goes by frames, since a hidden tab has none, and has nothing new to keep.
pub fn note_frame(is_paused: Bool) {
  @has_been_shown = true
  if not is_paused and Clock.monotonic() - @kept_at >= period { @is_wanted = true }
}

// A stroke that isn't over is work too.
pub action keep(film: Film, is_paused: Bool, is_in_stroke: Bool) {
  queue if running

  if @has_unstamped_work or is_in_stroke { @stamps.push(codec.hex(Random.bytes(16))) }
  (@is_wanted, @has_unstamped_work) = (false, false)
  (@is_unfinished, @kept_at) = (true, Clock.monotonic())
  contents = await @packing.pack(film, is_paused)
  await write(contents)
  await sleep(rest)
}

// The lock stops another page from keeping its work between this one's look and its write.
fn write(contents: [u8]) {
  _ = await navigator.locks.request(key, _ => await look_and_write(contents)) catch _ {
    @has_failed = true
  }
}

fn look_and_write(contents: [u8]) {
  claim before Storage.set_file(_, _) { last has_had_kept_work() returned true }

  if not await has_had_kept_work() {
    (@mode, @has_failed) = (:outdated, false)
    return
  }

  stamp = @stamps[@stamps.size - 1]
  _ = Storage.set(:local, spare_stamp_key, stamp)
  file = Files.from_bytes(stamp, "application/octet-stream", contents)
  @has_failed = not await Storage.set_file(key, file)
  if not @has_failed { (@is_unfinished, @times_kept) = (false, @times_kept + 1) }
}

fn has_had_kept_work() -> Bool {
  stamp = stamp_of(await Storage.get_file(key))
  @stamps.has(stamp)
}

// This doesn't ask what keeping is waiting for, so it covers any cause.
task warn_of_holdup {
  run while @mode == :fetching or (@mode == :on and (@is_wanted or @is_unfinished))
  restart on @times_kept

  await sleep(longest_holdup)
  @has_failed = true
}

task try_again {
  run while @has_failed
  restart on @kept_at

  await sleep(period)
  @is_wanted = true
}
