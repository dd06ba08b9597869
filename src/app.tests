import random
import system { FakeDisk }

with Fs, Disk, FileInfo, FileControl = FakeDisk.new()

const commands: List<Command> = [:act(:paint), :act(:erase), :act(:undo), :act(:redo), :save]

test "work that counts as saved is what its file holds, wherever saves have failed" (seed: u64) {
  art_file.save("art", Artwork(1, 1), [])
  var app = App("art", Artwork(1, 1)), rng = random.new(seed)
  for _ in 0..30 {
    Disk.failing_changes = [rng.below(10)]  // A save makes fewer changes, so some succeed.
    app.run(commands[rng.below(commands.size)])
    expect app.dialog is none  // Nothing else has written the file, so there's nothing to ask.
    if not app.has_unsaved_work() { expect art_file.load("art") == app.studio.workspace.artwork }
  }

  Disk.failing_changes = []
  app.run(:save)
  expect not app.has_unsaved_work() and art_file.load("art") == app.studio.workspace.artwork
}

test "on a failing disk, just the saves that succeed export, and only with the option" (
  seed: u64,
  auto_exports: Bool,
) {
  var app = App("art", Artwork(1, 1), auto_exports), rng = random.new(seed)
  io.save("art.ans", "earlier")
  for _ in 0..30 {
    (command, before) = (commands[rng.below(commands.size)], io.read_text("art.ans"))
    Disk.failing_changes = [rng.below(20)]  // This may hit the save, the export or neither.
    app.run(command)
    after = io.read_text("art.ans")
    if auto_exports and command is :save and not app.has_unsaved_work() {
      is_current = after == export.colored_text(art_file.load("art").flattened())
      expect app.notice == "Saved art"
      if app.export_notice.starts_with("Couldn't export") {
        expect is_current or after == before
      } else {
        expect is_current and app.export_notice == "Exported art.ans"
      }
    } else {
      expect after == before and app.export_notice == ""
    }
  }
}
