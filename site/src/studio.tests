import ./world { blank }

fn paused_blank() -> Studio { Studio(Film { world: blank() }, true) }

fn tap(edit studio: Studio, tool: Tool, at: Vec2) {
  studio.choose(tool, 41)
  studio.move_hand(at, true)
  studio.let_go()
}

test "changes of heat are one action only if they're under a second apart" {
  var studio = paused_blank()
  (start, gap) = (Clock.monotonic(), each(0ms, 999ms, 1s))
  for k in 1..=3 { studio.set_heat(Setting(k), start + gap * k) }
  expect studio.history.done.map(film => film.heat) == if gap < 1s { [48] } else { [48, 1, 2] }
}

test "a stroke, an Undo or a Redo comes between two changes of heat" {
  var studio = paused_blank()
  now = Clock.monotonic()
  studio.set_heat(1, now)
  tap(edit studio, :comb, vec2(9, 9))
  studio.set_heat(2, now)
  studio.undo()
  studio.set_heat(3, now)
  studio.undo()
  studio.redo()
  studio.set_heat(4, now)
  expect studio.history.done.map(film => film.heat) == [48, 1, 1, 3]
}

test "Undo goes back to just before the action, even after a Redo of a film that had played on" {
  var studio = Studio(Film { world: World(1) }, false)
  before = studio.film
  tap(edit studio, :post, vec2(9, 9))
  studio.step()
  left = studio.film
  for _ in 0..2 {
    studio.undo()
    expect studio.film == before
    studio.step()
    studio.redo()
    expect studio.film == left
  }
}
