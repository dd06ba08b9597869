// Random runs of saves and exports, on a disk that sometimes fails.
import file_details
import io
import random
import system { FakeDisk }
import server/scenarios { write_file }
import /test/key_codes { esc }
import ../app { App }
import ../art_file
import ../artwork { Artwork }
import ../dialog { AfterSave }
import ../export
import ../helpers/player { Player }
import ../keys { Command }

with Fs, Disk, FileInfo, FileControl = FakeDisk.new()

const commands: List<Command> = [:act(:paint), :act(:erase), :act(:undo), :act(:redo), :save]

test "work that counts as saved is what its file holds, wherever saves have failed" (seed: u64) {
  art_file.save("art", Artwork(1, 1), [])
  var app = App("art", Artwork(1, 1)), rng = random.new(seed)
  for _ in 0..30 {
    Disk.failing_changes = [rng.below(10)]  // A save makes fewer changes, so some succeed.
    app.run(commands[rng.below(commands.size)])
    expect app.dialog is none  // Nothing else has written the file, so there's nothing to ask.
    if not app.has_unsaved_work() { expect art_file.load("art") == app.studio.workspace.artwork }
  }

  Disk.failing_changes = []
  app.run(:save)
  expect not app.has_unsaved_work() and art_file.load("art") == app.studio.workspace.artwork
}

test "on a failing disk, just the saves that succeed export, and only with the option" (
  seed: u64,
  auto_exports: Bool,
) {
  var app = App("art", Artwork(1, 1), auto_exports), rng = random.new(seed)
  io.save("art.ans", "earlier")
  for _ in 0..30 {
    (command, before) = (commands[rng.below(commands.size)], io.read_text("art.ans"))
    Disk.failing_changes = [rng.below(20)]  // This may hit the save, the export or neither.
    app.run(command)
    after = io.read_text("art.ans")
    if auto_exports and command is :save and not app.has_unsaved_work() {
      is_current = after == export.colored_text(art_file.load("art").flattened())
      [of_save, of_export] = app.notice.messages else panic("it said {app.notice.text()}")
      expect of_save == "Saved art"
      if of_export.starts_with("Couldn't export") {
        expect is_current or after == before
      } else {
        expect is_current and of_export == "Exported art.ans"
      }
    } else {
      expect after == before and app.notice.messages.size <= 1
    }
  }
}

// The files that the next test uses, and some of the ways to spell each one's name.
const spellings: List<(Text, Text)> = [
  ("art", "art"),
  ("art", "./art"),
  ("art", "/here/art"),
  ("art", "link"),
  ("club/art", "club/art"),
  ("club/art", "club/./art"),
  ("club/art", "club_link/art"),
  ("copy", "copy"),
  ("copy", "club/../copy"),
]

fn contents(file: Str) -> List<u8>? {
  io.read(system.any_path(file)) catch io.Error { reason: :missing, .. } { none }
}

fn file_named(name: Str) -> Text {
  spellings.first_where(spelling => spelling.1 == name)?.0 else panic("{name} is unknown")
}

test "however saves under other names go, they harm no other file and lose no change" (seed: u64) {
  io.make_folders("club")
  file_details.make_symlink("art", "link")
  file_details.make_symlink("club", "club_link")
  var player = Player(2, 1), rng = random.new(seed)
  for _ in 0..20 {
    player.app.studio.ink.foreground = u8(rng.below(3))
    player.press(" ")
    (target, name) = spellings[rng.below(spellings.size)]
    (own_name, is_faulty) = (player.app.file.path.display(), rng.below(3) == 0)
    (was_unsaved, is_own) = (player.app.has_unsaved_work(), file_named(own_name) == target)
    before = Map.of(spellings, spelling => (spelling.0, contents(spelling.0)))

    if is_faulty { Disk.failing_changes = [rng.below(10)] }
    is_asked = player.press("W{name}\r").text().contains("Replace it?")
    is_declined = is_asked and rng.below(2) == 0
    screen = player.press(if is_declined { "n" } else if is_asked { "y" } else { "" }).text()
    Disk.failing_changes = []
    player.press(esc)

    // Another file is replaced only with leave, and only the one that was named is touched.
    is_taken = not is_own and before[target] is not none
    expect is_asked == is_taken or (is_taken and is_faulty and screen.contains("Couldn't save"))
    for file, held in before {
      if file != target or (is_taken and (is_declined or not is_asked)) {
        expect contents(file) == held
      }
    }

    if screen.contains("Saved") {
      expect player.app.file.path.display()
        == if is_own { own_name } else { name.replace("/./", "/") }
      expect not player.app.has_unsaved_work()
    } else {
      expect is_declined or (is_faulty and screen.contains("Couldn't save"))
      expect player.app.file.path.display() == own_name
      expect player.app.has_unsaved_work() == (was_unsaved or is_own)
    }

    if not player.app.has_unsaved_work() {
      expect art_file.load(player.app.file.path) == player.app.studio.workspace.artwork
    }
  }
}

// What the user may do, or what may happen to an export's file behind the studio's back.
type Step = change | save | save_as | export | remove_file | write_file

const names: List<Text> = ["art", "motd", "news"]

fn export_of(name: Str) -> Text? {
  io.read_text("./{name}.ans") catch io.Error { reason: :missing, .. } { none }
}

test "no save replaces a file that I was told was spared, and other saves export" (seed: u64) {
  for name in names { io.save("./{name}.ans", "original") }
  var app = App("art", Artwork(1, 1), auto_exports: true), rng = random.new(seed)
  var spared = Set<Text>()
  var has_exported = true  // The name that a run starts with counts as having been exported.
  for turn in 0..40 {
    (step, named) = (Step.all[rng.below(Step.all.size)], names[rng.below(names.size)])
    (old_name, before) = (app.file.path.display(), Map.of(names, name => (name, export_of(name))))
    is_faulty = step is :save | :save_as | :export and rng.below(4) == 0
    next: AfterSave = if rng.below(2) == 0 { :stay } else { :quit }
    app.run(:act(:cancel))  // Any key clears the notices.
    app.has_quit = false
    if is_faulty { Disk.failing_changes = [rng.below(20)] }
    match step {
      :change => app.run(:act(if turn % 2 == 0 { :paint } else { :erase }))
      :save => app.save(:own_file(:overwrite), next)
      :save_as => app.save(:typed_name(named, :replace), next)
      :export => app.run(:export)
      :remove_file => io.remove("./{named}.ans")
      :write_file => io.save("./{named}.ans", "written in turn {turn}")
    }

    Disk.failing_changes = []
    if step is :remove_file { _ = spared.swap_remove(named) }
    if step is :remove_file | :write_file { continue }
    name = app.file.path.display()
    for each_name in spared {
      if step is not :export or each_name != name {
        expect export_of(each_name) == before[each_name]
      }
    }

    if name != old_name { has_exported = false }
    said = app.notice.messages
    is_exported = said.get(if step is :export { 0 } else { 1 }) == "Exported {name}.ans"
    is_spared = said.get(1) == "Not exported, since {name}.ans exists. To replace it, press e."
    if said.first() == "Saved {name}" {
      must_spare = not has_exported and before[name] is not none
      if must_spare { expect export_of(name) == before[name] }
      if not is_faulty { expect is_spared == must_spare and is_exported != must_spare }
      expect not app.has_unsaved_work() and app.has_quit == (next is :quit and is_exported)
    }

    if is_spared { spared.add(name) }
    if is_exported {
      expect export_of(name) == export.colored_text(app.studio.workspace.artwork.flattened())
      has_exported = true
      _ = spared.swap_remove(name)
    }
  }
}
