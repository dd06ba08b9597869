import random
import system { FakeDisk }

with Fs, Disk, FileInfo, FileControl = FakeDisk.new()

const commands: List<Command> = [:act(:paint), :act(:erase), :act(:undo), :act(:redo), :save]

test "work that counts as saved is what its file holds, wherever saves have failed" (seed: u64) {
  art_file.save("art", Artwork(1, 1), [])
  var app = App("art", Artwork(1, 1)), rng = random.new(seed)
  for _ in 0..30 {
    Disk.failing_changes = [rng.below(10)]  // A save makes fewer changes, so some succeed.
    app.run(commands[rng.below(commands.size)])
    expect app.dialog is none  // Nothing else has written the file, so there's nothing to ask.
    if not app.has_unsaved_work() { expect art_file.load("art") == app.studio.workspace.artwork }
  }

  Disk.failing_changes = []
  app.run(:save)
  expect not app.has_unsaved_work() and art_file.load("art") == app.studio.workspace.artwork
}

test "on a failing disk, just the saves that succeed export, and only with the option" (
  seed: u64,
  auto_exports: Bool,
) {
  var app = App("art", Artwork(1, 1), auto_exports), rng = random.new(seed)
  io.save("art.ans", "earlier")
  for _ in 0..30 {
    (command, before) = (commands[rng.below(commands.size)], io.read_text("art.ans"))
    Disk.failing_changes = [rng.below(20)]  // This may hit the save, the export or neither.
    app.run(command)
    after = io.read_text("art.ans")
    if auto_exports and command is :save and not app.has_unsaved_work() {
      is_current = after == export.colored_text(art_file.load("art").flattened())
      expect app.notice == "Saved art"
      if app.export_notice.starts_with("Couldn't export") {
        expect is_current or after == before
      } else {
        expect is_current and app.export_notice == "Exported art.ans"
      }
    } else {
      expect after == before and app.export_notice == ""
    }
  }
}

// What the user may do, or what may happen to an export's file behind the studio's back.
type Step = change | save | save_as | export | remove_file | write_file

const names: List<Text> = ["art", "motd", "news"]

fn export_of(name: Str) -> Text? {
  io.read_text("./{name}.ans") catch io.Error { reason: :missing, .. } { none }
}

test "no save replaces a file that I was told was spared, and other saves export" (seed: u64) {
  for name in names { io.save("./{name}.ans", "original") }
  var app = App("art", Artwork(1, 1), auto_exports: true), rng = random.new(seed)
  var spared = Set<Text>()
  var has_exported = true  // The name that a run starts with counts as having been exported.
  for turn in 0..40 {
    (step, named) = (Step.all[rng.below(Step.all.size)], names[rng.below(names.size)])
    (old_name, before) = (app.path.display(), Map.of(names, name => (name, export_of(name))))
    is_faulty = step is :save | :save_as | :export and rng.below(4) == 0
    next: AfterSave = if rng.below(2) == 0 { :stay } else { :quit }
    app.run(:act(:cancel))  // Any key clears the notices.
    app.has_quit = false
    if is_faulty { Disk.failing_changes = [rng.below(20)] }
    match step {
      :change => app.run(:act(if turn % 2 == 0 { :paint } else { :erase }))
      :save => app.save(overwrites: true, next)
      :save_as => app.save_as(named, replaces: true, next)
      :export => app.run(:export)
      :remove_file => io.remove("./{named}.ans")
      :write_file => io.save("./{named}.ans", "written in turn {turn}")
    }

    Disk.failing_changes = []
    if step is :remove_file { _ = spared.swap_remove(named) }
    if step is :remove_file | :write_file { continue }
    name = app.path.display()
    for each_name in spared {
      if step is not :export or each_name != name {
        expect export_of(each_name) == before[each_name]
      }
    }

    if name != old_name { has_exported = false }
    is_exported = "Exported {name}.ans"
      == if step is :export { app.notice } else { app.export_notice }
    is_spared =
      app.export_notice == "Not exported, since {name}.ans exists. To replace it, press e."
    if app.notice == "Saved {name}" {
      must_spare = not has_exported and before[name] is not none
      if must_spare { expect export_of(name) == before[name] }
      if not is_faulty { expect is_spared == must_spare and is_exported != must_spare }
      expect not app.has_unsaved_work() and app.has_quit == (next is :quit and is_exported)
    }

    if is_spared { spared.add(name) }
    if is_exported {
      expect export_of(name) == export.colored_text(app.studio.workspace.artwork.flattened())
      has_exported = true
      _ = spared.swap_remove(name)
    }
  }
}
