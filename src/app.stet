// The studio, and what surrounds it on the screen.
import io
import extra/tui
import ./alt_keys
import ./art_file { IfChanged, IfTaken }
import ./artwork { Artwork }
import ./dialog { AfterSave, Dialog }
import ./export
import ./geometry { Length, Point }
import ./keys { Command }
import ./notice { Notice }
import ./source_file
import ./studio { Action, Studio }
import ./text_reader { Imported }
import ./work_file { IfExportExists, WorkFile, has_saved, has_written }

pub type App {
  pub studio: Studio,
  pub readonly file: WorkFile,
  pub scroll: Point = Point(0, 0),
  pub dialog: Dialog? = none,
  pub readonly notice: Notice = Notice {},
  ignores_keys: Bool = false,  // Alt is down, and text is being typed.
  pub was_shown: Bool = false,
  pub has_quit: Bool = false,
}
  // Work counts as saved, and its file changes, only once it has been written to that file.
  claim every method {
    @file.is_no_more_saved_than(old @file) or has_written(@file.path, @file.saved)
  }

  // The option lasts for the whole run.
  claim every method { @file.auto_exports == old @file.auto_exports }

  // Sparing starts with each new name, and lasts until an export has been written under it.
  claim every method { @file.path == old @file.path or art_file.save_as returned _ }
  claim every method {
    (@file.if_export_exists is :spare)
      == ((old @file.if_export_exists is :spare or art_file.save_as returned _)
        and not WorkFile.export returned _)
  }

pub fn App.new(path: Path, artwork: Artwork, auto_exports: Bool = false) -> App {
  App { studio: Studio(artwork), file: WorkFile(path, artwork, auto_exports) }
}

// Starts a work whose one layer is a picture that was brought in, cut or padded to this size.
pub fn App.starting_from(
  path: Path,
  imported: Imported,
  width: Length,
  height: Length,
  auto_exports: Bool,
) -> App {
  claim result.has_unsaved_work()

  var artwork = Artwork(width, height)
  artwork.layers[0].grid = imported.picture.crop(artwork.canvas())
  App {
    studio: Studio(artwork),
    file: WorkFile(path, saved: none, auto_exports),
    notice: warning_for(imported),
  }
}

// It takes both of the notice's rows, and the line's number is in view on a narrow terminal too.
fn warning_for(imported: Imported) -> Notice {
  line = imported.inexact_line else return Notice {}
  Notice(
    "Not everything came in exactly.\nFrom line {line} on, something was skipped, replaced by ? or rounded."
  )
}

pub fn App.has_unsaved_work(self) -> Bool { not @file.holds(@studio.workspace.artwork) }

pub fn App.warn(edit self, message: Str) { @notice = Notice(message) }

// Whether letters are text just now, on the canvas or in a box.
fn App.is_taking_text(self) -> Bool {
  dialog = @dialog else return @studio.mode is :typing(_)
  dialog is :save_as(_, _, _) | :bring_in(_, _) | :layer_name(_) | :ink(:character, _)
}

// Returns true if nothing else is to see the event. Alt counts as Esc, so while text is being
// typed, it would turn the letters that follow into commands.
pub fn App.absorb_alt(edit self, event: tui.Event) -> Bool {
  pretend_key = alt_keys.pretend_key_of(event) else return @ignores_keys
  @ignores_keys = pretend_key is :alt_down and @is_taking_text()
  true
}

// Returns false if the event means nothing here.
pub fn App.handle(edit self, event: tui.Event) -> Bool {
  match event {
    // Ctrl-C can start a quit in a mode where q means something else.
    :key(:char('q'), :plain) if @notice.holds_quit => @run(:quit)
    :key(key, mods) =>
      @run(keys.command_for(@studio.mode, tui.Keystroke { key, mods }) else return false)
    :paste(text) if @studio.mode is :typing(_) => @run(:act(:write(text)))
    :paste(_) => @notice.replace_first("Text can only be pasted while you're typing.")
    else => return false
  }

  true
}

pub fn App.run(edit self, command: Command) {
  // An export writes whenever no work is in its way, and writes the export of what's seen.
  claim (command is :export or (old @file.auto_exports and art_file.save returned _))
    == (art_file.holds_artwork called)
  claim (art_file.holds_artwork returned false) == (io.save called or art_file.write_if_free called)
  spec printed = export.colored_text(old @studio.workspace.artwork.flattened())
  claim before io.save(_, text, _) { text == printed }
  claim before art_file.write_if_free(_, text) { text == printed }

  // Only the export command replaces a file that's being spared, and only such a file is spared.
  claim before io.save(_, _, _) { command is :export or old @file.if_export_exists is :replace }
  claim before art_file.write_if_free(_, _) {
    command is :save and old @file.if_export_exists is :spare
  }

  // Nothing but a save writes to a file that was found to hold a work.
  claim before io.save(target, _, _) { last art_file.holds_artwork(target) returned false }
  claim never uses files except [App.save, art_file.holds_artwork, io.save, art_file.write_if_free]
  claim before App.save(_, destination, _) { destination is :own_file(:ask) }

  // No command quits while there's unsaved work. Quitting asks instead.
  claim if @has_quit and not old @has_quit {
    @studio.workspace.artwork == @file.saved and @file.failed_saves.is_empty()
  }

  claim if command is :quit { @has_quit or @dialog is some(:unsaved) }

  @notice = Notice {}
  match command {
    :act(action) => @act(action) catch refusal { @notice = Notice(refusal.message) }
    :open(dialog) => @dialog = dialog
    :choose(cell_part) => @dialog = :ink(cell_part, @studio.ink)
    :save => @save(:own_file(:ask), :stay)
    :export => _ = @export(:replace)
    :quit => if @has_unsaved_work() { @dialog = :unsaved } else { @has_quit = true }
  }
}

fn App.act(edit self, action: Action) {
  @studio.apply(action)
  if action is :keep_stamp { @notice = Notice("It's on the shelf of stamps.") }
}

// Floats the picture in a file that the user has named.
pub fn App.bring_in(edit self, name: Str) {
  // No file changes, and nor does the work or its undo history.
  claim never uses files except [files.read]
  claim @studio.workspace.artwork == old @studio.workspace.artwork
  claim @studio.undoable() == (old @studio).undoable()
    and @studio.redoable() == (old @studio).redoable()

  @dialog = none
  if name.is_empty() { return }
  imported = source_file.read(art_file.path_named(name)) catch e {
    @dialog = match e {
      art_file.NameIsDash(_) => :bring_in(name, dash_advice)
      source_file.Refused(reason) => :bring_in(name, "Couldn't bring it in:\n{reason}")
    }

    return
  }

  @notice = warning_for(imported)
  @act(:bring_in(imported.picture)) catch refusal { @notice = Notice(refusal.message) }
}

const dash_advice = "For a file named -, write ./-"

// Where a save goes, and what the user has agreed that it may replace there.
pub type Destination = own_file(IfChanged) | typed_name(Text, IfTaken)

// Every save that the user asks for comes through here.
pub fn App.save(edit self, destination: Destination, next: AfterSave) {
  // Only an ordinary save writes to the work's own file. It minds other writers unless it's told
  // not to, which a typed name never does.
  claim before art_file.save(target, _, _, if_changed) {
    target == old @file.path and match destination {
      :own_file(agreed) => if_changed == agreed
      :typed_name(_, _) =>
        if_changed is :ask and last art_file.is_same_file(_, old @file.path) returned true
    }
  }

  // No other file is replaced without leave.
  claim before art_file.save_as(target, _, if_taken) {
    destination is :typed_name(_, agreed)
      and if_taken == agreed
      and last art_file.is_same_file(target, old @file.path) returned false
  }

  // With the option, just a save that succeeds is followed by the export, of what it saved. A file
  // in its way is spared after a new name, or if it was being spared already.
  claim (WorkFile.export called) == (@file.auto_exports and has_saved())
  claim before WorkFile.export(file, artwork, _) { has_written(file.path, artwork) }
  claim before WorkFile.export(_, _, if_exists) {
    if_exists == if art_file.save_as called { :spare } else { old @file.if_export_exists }
  }

  claim never uses files except [
    art_file.is_same_file,
    art_file.save,
    art_file.save_as,
    WorkFile.export,
  ]

  // The work and its undo history are left alone.
  claim identical(@studio, old @studio)

  // The work's file is then the one that was written.
  claim every art_file.save(written, _, _, _) returned _ { written == @file.path }
  claim every art_file.save_as(written, _, _) returned _ { written == @file.path }

  // Until a save succeeds, the studio stays on the old file, and what was unsaved still is. After
  // one to its own file that didn't, no version of the work counts as saved.
  claim if has_saved() {
    @file.saved == @studio.workspace.artwork and @file.failed_saves.is_empty()
  } else {
    @file.is_no_more_saved_than(old @file)
      and (destination is :typed_name(_, _) or not @file.failed_saves.is_empty())
  }

  // It quits only once the save has succeeded, and any export too.
  claim @has_quit
    == (old @has_quit or (next is :quit and has_saved() and not WorkFile.export failed _))

  @dialog = none
  artwork = @studio.workspace.artwork
  match destination {
    :own_file(if_changed) => @file.save(artwork, if_changed) catch e {
      match e {
        art_file.ChangedElsewhere(_) => @dialog = :overwrite(:stay)
        io.Error(reason) => @notice = Notice("Couldn't save {reason}")
      }

      return
    }
    :typed_name("", _) => return
    :typed_name(name, if_taken) => @file.save_as(artwork, name, if_taken) catch e {
      @dialog = match e {
        art_file.NameTaken(_) => :replace(name, next)
        art_file.ChangedElsewhere(_) => :overwrite(next)
        art_file.NameIsDash(_) => :save_as(name, dash_advice, next)
        io.Error(reason) => :save_as(name, "Couldn't save {reason}", next)
      }

      return
    }
  }

  @notice = Notice("Saved {@file.path.display()}")
  lacks_export = @file.auto_exports and not @export(@file.if_export_exists)
  if next is :quit {
    if lacks_export { @notice.holds_quit = true } else { @has_quit = true }
  }
}

// Adds how it went to the notice, and returns whether it was written.
fn App.export(edit self, if_exists: IfExportExists) -> Bool {
  name = art_file.export_path(@file.path).display()
  @file.export(@studio.workspace.artwork, if_exists) catch e {
    @notice.messages.push(match e {
      work_file.HoldsArtwork(_) =>
        "Couldn't export, since that would replace the work saved in {name}"
      art_file.NameTaken(_) => "Not exported, since {name} exists. To replace it, press e."
      io.Error(reason) => "Couldn't export {reason}"
    })

    return false
  }

  @notice.messages.push("Exported {name}")
  true
}
