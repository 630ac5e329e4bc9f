fn run_for(edit world: World, seconds: u8, oven: Heat = gentle_heat) {
  for _ in 0..Int(seconds) * 60 { world.step(oven) }
}

fn flaw_count(world: World) -> Int { world.marks.all.count(mark => mark.state == :present) }

test "in gentle heat, most flaws cancel in pairs" {
  var world = World(1)
  run_for(edit world, 1)
  at_first = flaw_count(world)
  run_for(edit world, 12)
  expect 0 < flaw_count(world) < at_first / 2
  expect world.marks.canceled_pairs > at_first / 4
}
