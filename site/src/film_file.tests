import bytes { Bytes }
import shading { vec2 }
import ./cost { Heat }
import ./tools { Dab, Tool }
import ./world { OldWorld, World, as_old, blank, with_counts }

fn use_each_tool(edit world: World, y: F32) {
  for k, tool in [Tool.comb, :warm, :paint, :post] {
    for x in 0..20 { world.touch(Dab { tool, at: vec2(F32(x + k * 70), y) }) }
  }
}

// This is saved between surveys, with warmth, grooves and flashes that have yet to fade.
test "a film that's read back goes on exactly as the one that was saved" {
  set_time_limit(120s)
  var saved = Film { world: World(7), heat: 60 }
  for _ in 0..100 { saved.world.step(48) }
  use_each_tool(edit saved.world, 50)
  expect not saved.world.marks.flashes.is_empty()
  var opened = read(write(saved)) else panic("a saved film opens")
  expect opened == saved
  for heat in [60, 160, 0] {
    use_each_tool(edit saved.world, 120)
    use_each_tool(edit opened.world, 120)
    for _ in 0..30 {
      saved.world.step(Heat(heat))
      opened.world.step(Heat(heat))
    }
  }

  expect opened == saved
}

data OldFilm { world: OldWorld, heat: Heat }
OldFilm is Bytes

test "a film that was saved before there were sketches still opens" {
  var world = World(7)
  use_each_tool(edit world, 50)
  world.step(48)
  body = bytes.encode(OldFilm { world: as_old(world), heat: 60 })

  // These are the size and the checksum of the file that the page wrote for this film back then.
  var file = List<u8>()
  file.put_be32(2_349_704_151)
  file.extend(body)
  expect file.size == 878_811 and read(file) == Film { world, heat: 60 }
}

test "a film that's sketched all over reads back, and is well under 2 MB" {
  var world = blank()
  for k in 0..400 {
    at = vec2(F32(k % 100) * 3, F32(k / 100) * 50 + 20)
    world.touch(Dab { tool: :comb, at, is_on_paused_film: true })
  }

  world.touch(Dab { tool: :paint, at: vec2(50, 50) })
  file = write(Film { world })
  expect read(file) == Film { world }
  expect file.size - write(Film { world: blank() }).size < 300_000
}

test "a file that's cut short, added to or changed isn't a film" {
  file = write(Film { world: blank() })
  expect read(file) is not none
  for size in [0, 3, 4, 5, file.size / 2, file.size - 1] { expect read(file[..size]) is none }
  expect read(file + [0]) is none
  for at in [0, 3, 4, file.size / 2, file.size - 1] {
    var changed = copy file
    changed[at] ^= 1
    expect read(changed) is none
  }
}

test "other bytes aren't a film, even with the right checksum" (body: List<u8>) {
  var file = List<u8>()
  file.put_be32(crc.crc32(0, body))
  file.extend(body)
  expect read(file) is none
}

test "a film with made-up counts is refused" {
  (age, pairs) = each((Int.max_value(), 0), (-1, 0), (0, Int.max_value()), (0, -1))
  expect read(write(Film { world: with_counts(age, pairs) })) is none
}

// Marks are all that vary much in size, and a film has the most as it cools from melting.
test "a film that's crowded with posts and marks is well under 2 MB" {
  set_time_limit(120s)
  var world = World(7)
  for k in 0..2000 {
    world.touch(Dab { tool: :post, at: vec2(F32(k % 61) * 5, F32(k / 61) * 5.3) })
  }

  for heat in [160, 111, 160, 0] {
    for _ in 0..25 { world.step(Heat(heat)) }
    expect write(Film { world }).size < 1_100_000
  }
}
