// The Save and Open commands. film_file.stet has the bytes that they write and read.
import browser
import ./film { Film }
import ./film_file
import ./requests
import ./studio { Studio }

// The page says so until the next work.
pub var was_file_refused = false

pub fn dismiss_refusal() { @was_file_refused = false }

pub fn save(film: Film) {
  Files.download(Files.from_bytes("oils.film", "application/octet-stream", film_file.write(film)))
}

// Reading takes time, so the studio is only asked to open a file once that's done.
pub action read_chosen(file: File) {
  queue if running

  @was_file_refused = false
  contents = if Files.size(file) <= film_file.largest_size {
    await Files.read_bytes(file)
  } else {
    none
  }

  if contents is some(found) { requests.add(:open(found)) } else { @was_file_refused = true }
}

// Returns false, and leaves the studio alone, if this isn't a saved film.
pub fn open(edit studio: Studio, contents: [u8]) -> Bool {
  film = film_file.read(contents) else {
    @was_file_refused = true
    return false
  }

  studio.bring_in(film, true)
  true
}
