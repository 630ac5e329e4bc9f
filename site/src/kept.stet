// The bytes that the browser keeps: one for whether the film was paused, and then a saved film.
import ./film { Film }
import ./film_file

pub data Kept { film: Film, is_paused: Bool }

pub fn pack(film: Film, is_paused: Bool) -> List<u8> {
  var contents: List<u8> = [if is_paused { 1 } else { 0 }]
  contents.extend(film_file.write(film))
  contents
}

pub fn unpack(contents: [u8]) -> Kept? {
  flag = try contents.first()
  if flag > 1 { return none }
  Kept { film: try film_file.read(contents[1..]), is_paused: flag == 1 }
}

pub proof fn comes_back(film: Film, is_paused: Bool) {
  claim if film_file.can_play_on(film) {
    identical(unpack(pack(film, is_paused)), some(Kept { film, is_paused }))
  }

  film_file.reads_back(film)
}
