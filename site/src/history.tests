type Step = act | drift | undo | redo

// The model keeps every action that there has ever been, and counts how many of them stand.
test "a history agrees with a plain list of actions" (steps: List<Step>, actions_first: u8) {
  var history = History<Int>(), value = 0
  var befores = List<Int>(), lefts = Map<Int, Int>(), standing = 0, forgotten = 0
  for k, step in List.filled(actions_first % 24, Step.act) + steps {
    was = value
    match step {
      :act => {
        history.record(value)
        befores.truncate(standing)
        befores.push(value)
        standing += 1
        forgotten = max(forgotten, standing - 20)
        value = k + 1
      }
      :drift => value = k + 1
      :undo => {
        is_possible = standing > forgotten
        expect history.undo(edit value) == is_possible
        if is_possible {
          standing -= 1
          lefts[standing] = was
        }

        expect value == if is_possible { befores[standing] } else { was }
      }
      :redo => {
        is_possible = standing < befores.size
        expect history.redo(edit value) == is_possible
        expect value == if is_possible { lefts[standing] } else { was }
        if is_possible { standing += 1 }
      }
    }
  }
}
