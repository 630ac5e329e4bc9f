// The versions of a value that Undo and Redo can bring back. The value may change by itself between
// actions, and that never alters the version that's remembered from before one.

pub const most_actions = 20

// `left` is the value as it was when the action was undone.
pub data Undone<T> { before: T, left: T }

// `done` has the value from just before each action. In both lists, the next to be used is last.
pub type History<T> { pub readonly done: List<T>, pub readonly undone: List<Undone<T>> }
  claim @done.size + @undone.size <= most_actions

pub fn History.new<T>() -> History<T> { History { done: [], undone: [] } }

pub fn History.record(edit self, take before: T) {
  claim @has_recorded(before, old self)

  @undone.clear()
  if @done.size == most_actions { _ = @done.remove(0) }
  @done.push(before)
}

// There's one more action to undo, at the cost of the oldest if need be, and none to redo.
pub spec fn History.has_recorded(self, before: T, earlier: History<T>) -> Bool {
  forgotten = earlier.done.size + 1 - @done.size
  @undone.is_empty()
    and @done.size == min(earlier.done.size + 1, 20)
    and identical(@done[@done.size - 1], before)
    and every k in 0..@done.size - 1 { identical(@done[k], earlier.done[k + forgotten]) }
}

// Returns false, and does nothing, if there's nothing to undo.
pub fn History.undo<T: Copy>(edit self, edit value: T) -> Bool {
  claim result == not (old @done).is_empty()
  claim if result {
    @has_undone(value, old self, old value)
  } else {
    identical(self, old self) and identical(value, old value)
  }

  before = @done.pop() else return false
  @undone.push(Undone { before, left: replace(edit value, before) })
  true
}

// The value is as it was before the last action, and what it was until now is the next to redo.
pub spec fn History.has_undone(self, value: T, earlier: History<T>, left: T) -> Bool {
  @done.size + 1 == earlier.done.size
    and identical(value, earlier.done[@done.size])
    and identical(@done[..], earlier.done[..@done.size])
    and @undone.size == earlier.undone.size + 1
    and identical(@undone[..earlier.undone.size], earlier.undone[..])
    and identical(@undone[earlier.undone.size].before, value)
    and identical(@undone[earlier.undone.size].left, left)
}

// Returns false, and does nothing, if there's nothing to redo.
pub fn History.redo(edit self, edit value: T) -> Bool {
  claim result == not (old @undone).is_empty()
  claim if result {
    @has_redone(value, old self)
  } else {
    identical(self, old self) and identical(value, old value)
  }

  Undone { before, left } = @undone.pop() else return false
  @done.push(before)
  value = left
  true
}

// The last Undo is taken back: it would lead from this value and history to the earlier history.
pub spec fn History.has_redone(self, value: T, earlier: History<T>) -> Bool {
  not @done.is_empty() and earlier.has_undone(@done[@done.size - 1], self, value)
}
