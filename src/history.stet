// The steps that undo and redo go through.
import ./cursor { Cursor }
import ./psalm { Psalm }

// What undo goes back to.
pub data Version { psalm: Psalm, cursor: Cursor }

pub type History {
  pub readonly past: List<Frozen<Version>> = [],
  future: List<Frozen<Version>> = [],
}

pub fn History.new() -> History { History {} }

// Makes one step out of whatever has changed since `before`, or none if nothing has.
pub fn History.record(edit self, take before: Frozen<Version>, now: Psalm) {
  if before.psalm == now { return }
  @past.push(before)
  @future.clear()
}

// Returns the version to go back to, if there is one.
pub fn History.undo(edit self, take now: Frozen<Version>) -> Frozen<Version>? {
  earlier = try @past.pop()
  @future.push(now)
  earlier
}

pub fn History.redo(edit self, take now: Frozen<Version>) -> Frozen<Version>? {
  later = try @future.pop()
  @past.push(now)
  later
}
