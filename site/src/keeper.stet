// Keeps the film in the browser. It's one file: a byte for whether it was paused, and a saved film.
import worker
import ./film_file
import ./studio { Piece }

const key = "film"
const period = 5s

// This leaves time to keep the next change within a second, and keeps a slider's drag smooth.
const rest = 400ms

pub data Kept { piece: Piece, is_paused: Bool }

pub var has_failed = false

// Nothing is kept until `fetch` has looked at what's there. If the browser couldn't read that, it
// may be a good film all the same, so it's `sparing` that until the person does something.
type Mode = off | sparing | on

var mode = Mode.off
var has_been_shown = false
var is_wanted = false
var kept_at = Clock.monotonic()

// A film that has never been seen mustn't replace the kept one.
pub live is_due = @is_wanted and @mode == :on and @has_been_shown and not keep.running

pub fn fetch() -> Kept? {
  contents = match await Storage.get_file(key) {
    :found(file) => await Files.read_bytes(file)
    :missing => some(List<u8>())
    :failed(_) => none
  }

  @has_failed = contents is none
  @mode = if @has_failed { :sparing } else { :on }
  unpack(try contents)
}

pub fn note_change() {
  @is_wanted = true
  if @mode == :sparing { @mode = :on }
}

// This goes by frames, so that a hidden tab doesn't keep its film over another tab's.
pub fn note_frame(is_paused: Bool) {
  @has_been_shown = true
  if not is_paused and Clock.monotonic() - @kept_at >= period { @is_wanted = true }
}

pub action keep(piece: Piece, is_paused: Bool) {
  queue if running

  (@is_wanted, @kept_at) = (false, Clock.monotonic())

  // Packing takes as long as several steps, so it's only done here if there's no worker to be had.
  contents = await worker.run(() => pack(piece, is_paused)) else pack(piece, is_paused)
  file = Files.from_bytes(key, "application/octet-stream", contents)
  @has_failed = not await Storage.set_file(key, file)
  await sleep(rest)
}

task try_again {
  run while @has_failed
  restart on @kept_at

  await sleep(period)
  @is_wanted = true
}

fn pack(piece: Piece, is_paused: Bool) -> List<u8> {
  var contents: List<u8> = [if is_paused { 1 } else { 0 }]
  contents.extend(film_file.write(piece))
  contents
}

fn unpack(contents: [u8]) -> Kept? {
  flag = try contents.first()
  if flag > 1 { return none }
  Kept { piece: try film_file.read(contents[1..]), is_paused: flag == 1 }
}

pub proof fn comes_back(piece: Piece, is_paused: Bool) {
  claim if film_file.can_play_on(piece) {
    identical(unpack(pack(piece, is_paused)), some(Kept { piece, is_paused }))
  }

  film_file.reads_back(piece)
}
