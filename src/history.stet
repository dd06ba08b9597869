// The versions that undo and redo go back and forth between.
import ./workspace { Refusal, Workspace }

pub type History { past: List<Frozen<Workspace>> = [], future: List<Frozen<Workspace>> = [] }

pub fn History.new() -> History { History {} }

// The versions that undo and redo can reach. In each list, the last is the nearest.
pub spec fn History.undoable(self) -> [Workspace] { @past.map(version => version.value) }
pub spec fn History.redoable(self) -> [Workspace] { @future.map(version => version.value) }

// Remembers how things were before a change.
pub fn History.record(edit self, take before: Workspace) {
  @past.push(Frozen.of(before))
  @future.clear()
}

pub fn History.undo(edit self, edit current: Workspace) {
  earlier = @past.pop() else fail Refusal.nothing_to_undo
  @future.push(Frozen.of(replace(edit current, earlier.into_owned())))
}

pub fn History.redo(edit self, edit current: Workspace) {
  later = @future.pop() else fail Refusal.nothing_to_redo
  @past.push(Frozen.of(replace(edit current, later.into_owned())))
}
