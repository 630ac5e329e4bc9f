// A saved film is a checksum, and then the bytes of its Piece.
import bytes
import crc
import ./studio { Piece }

pub const largest_size = 2_000_000

pub fn write(piece: Piece) -> List<u8> {
  body = bytes.encode(piece)
  var file = List<u8>()
  file.put_be32(crc.crc32(0, body))
  file.extend(body)
  file
}

pub fn read(file: [u8]) -> Piece? {
  checksum = try file.be32(0)
  if checksum != crc.crc32(0, file[4..]) { return none }
  piece = try bytes.try_decode<Piece>(file[4..])
  if can_play_on(piece) { piece } else { none }
}

// No film plays for long enough to get near this. Counts that were made up could overflow.
const largest_count = 1_000_000_000_000

pub fn can_play_on(piece: Piece) -> Bool {
  0 <= piece.world.age <= largest_count and 0 <= piece.world.marks.canceled_pairs <= largest_count
}

pub proof fn reads_back(piece: Piece) {
  claim if can_play_on(piece) { identical(read(write(piece)), some(piece)) }
}

// Changing any one byte of a saved film gives a file that's refused.
pub proof fn shows_change(piece: Piece, at: Int, byte: u8) {
  require 0 <= at < write(piece).size and byte != write(piece)[at]
  claim read(write(piece).with_item_at(at, byte)) is none

  if at >= 4 {
    body = write(piece)[4..]
    crc.crc32_shows_change(0, body, at - 4, byte)
  }
}
