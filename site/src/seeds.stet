// The numbers that fresh films are made from.
import crc

// A whole number is its own seed, and any other text goes by its checksum.
pub fn seed_of(text: Str) -> u32 {
  if text.to_int() is some(number) { u32.wrap(number) } else { crc.crc32(0, text) }
}

pub fn random_seed() -> u32 { u32(Random.below(1_000_000_000)) }
