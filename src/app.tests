import random
import system { FakeDisk }

with Fs, Disk, FileInfo, FileControl = FakeDisk.new()

const commands: List<Command> = [:act(:paint), :act(:erase), :act(:undo), :act(:redo), :save]

test "work that counts as saved is what its file holds, wherever saves have failed" (seed: u64) {
  art_file.save("art", Artwork(1, 1), [])
  var app = App("art", Artwork(1, 1)), rng = random.new(seed)
  for _ in 0..30 {
    Disk.failing_changes = [rng.below(10)]  // A save makes fewer changes, so some succeed.
    app.run(commands[rng.below(commands.size)])
    expect app.dialog is none  // Nothing else has written the file, so there's nothing to ask.
    if not app.has_unsaved_work() { expect art_file.load("art") == app.studio.workspace.artwork }
  }

  Disk.failing_changes = []
  app.run(:save)
  expect not app.has_unsaved_work() and art_file.load("art") == app.studio.workspace.artwork
}
