// A saved film is a checksum, and then the bytes of its Film.
import bytes
import crc
import ./film { Film }

pub const largest_size = 2_000_000

pub fn write(film: Film) -> List<u8> {
  body = bytes.encode(film)
  var file = List<u8>()
  file.put_be32(crc.crc32(0, body))
  file.extend(body)
  file
}

pub fn read(file: [u8]) -> Film? {
  checksum = try file.be32(0)
  if checksum != crc.crc32(0, file[4..]) { return none }
  film = try bytes.try_decode<Film>(file[4..])
  if can_play_on(film) { film } else { none }
}

// No film plays for long enough to get near this. Counts that were made up could overflow.
const largest_count = 1_000_000_000_000

pub fn can_play_on(film: Film) -> Bool {
  0 <= film.world.age <= largest_count and 0 <= film.world.marks.canceled_pairs <= largest_count
}

pub proof fn reads_back(film: Film) {
  claim if can_play_on(film) { identical(read(write(film)), some(film)) }
}

// Changing any one byte of a saved film gives a file that's refused.
pub proof fn shows_change(film: Film, at: Int, byte: u8) {
  require 0 <= at < write(film).size and byte != write(film)[at]
  claim read(write(film).with_item_at(at, byte)) is none

  if at >= 4 {
    body = write(film)[4..]
    crc.crc32_shows_change(0, body, at - 4, byte)
  }
}
