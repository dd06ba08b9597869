// The studio, and what surrounds it on the screen.
import io
import extra/tui
import ./alt_keys
import ./art_file { IfChanged, IfTaken }
import ./artwork { Artwork }
import ./export
import ./geometry { Length, Point }
import ./keys { AfterSave, Command, Dialog }
import ./notice { Notice }
import ./source_file
import ./studio { Action, Studio }
import ./text_reader { Imported }

pub type App {
  pub studio: Studio,
  pub readonly path: Path,
  saved: Artwork?,  // This is the work as it was last opened or saved, if it has been.

  // A save can fail after it has replaced the file, which may then hold any of these instead.
  failed_saves: List<Artwork> = [],
  pub readonly auto_exports: Bool,  // This says whether each save is followed by the export.

  // The work has a new name that it hasn't been exported under, so a file there isn't its export.
  spares_export: Bool = false,
  pub scroll: Point = Point(0, 0),
  pub dialog: Dialog? = none,
  pub readonly notice: Notice = Notice {},
  ignores_keys: Bool = false,  // Alt is down, and text is being typed.
  pub was_shown: Bool = false,
  pub has_quit: Bool = false,
}
  // Work counts as saved, and its file changes, only once it has been written to that file.
  claim every method {
    (@path == old @path and @saved == old @saved and @failed_saves.size >= old @failed_saves.size)
      or (any art_file.save(path, written, _, _) returned _ { path == @path and written == @saved })
      or any art_file.save_as(path, written, _) returned _ { path == @path and written == @saved }
  }

  // The option lasts for the whole run.
  claim every method { @auto_exports == old @auto_exports }

  // Sparing starts with each new name, and lasts until an export has been written under it.
  claim every method { @path == old @path or art_file.save_as returned _ }
  claim every method {
    @spares_export
      == ((old @spares_export or art_file.save_as returned _) and not write_export returned _)
  }

pub fn App.new(path: Path, artwork: Artwork, auto_exports: Bool = false) -> App {
  App { studio: Studio(artwork), path, saved: artwork, auto_exports }
}

// Starts a work whose one layer is a picture that was brought in, cut or padded to this size.
pub fn App.starting_from(
  path: Path,
  imported: Imported,
  width: Length,
  height: Length,
  auto_exports: Bool,
) -> App {
  claim result.has_unsaved_work()

  var artwork = Artwork(width, height)
  artwork.layers[0].grid = imported.picture.crop(artwork.canvas())
  App { studio: Studio(artwork), path, saved: none, auto_exports, notice: warning_for(imported) }
}

// It takes both of the notice's rows, and the line's number is in view on a narrow terminal too.
fn warning_for(imported: Imported) -> Notice {
  line = imported.inexact_line else return Notice {}
  Notice(
    "Not everything came in exactly.\nFrom line {line} on, something was skipped, replaced by ? or rounded."
  )
}

pub fn App.has_unsaved_work(self) -> Bool {
  @studio.workspace.artwork != @saved or not @failed_saves.is_empty()
}

// A work that can't be saved may still be looked at, so this only warns.
pub fn App.warn_if_unsavable(edit self) {
  art_file.check_can_save(@path) catch e { @notice = Notice("You won't be able to save {e}") }
}

// Whether letters are text just now, on the canvas or in a box.
fn App.is_taking_text(self) -> Bool {
  dialog = @dialog else return @studio.mode is :typing(_)
  dialog is :save_as(_, _, _) | :bring_in(_, _) | :layer_name(_) | :ink(:character, _)
}

// Returns true if nothing else is to see the event. Alt counts as Esc, so while text is being
// typed, it would turn the letters that follow into commands.
pub fn App.absorb_alt(edit self, event: tui.Event) -> Bool {
  mark = alt_keys.mark_of(event) else return @ignores_keys
  @ignores_keys = mark is :alt_down and @is_taking_text()
  true
}

// Returns false if the event means nothing here.
pub fn App.handle(edit self, event: tui.Event) -> Bool {
  match event {
    // Ctrl-C can start a quit in a mode where q means something else.
    :key(:char('q'), :plain) if @notice.holds_quit => @run(:quit)
    :key(key, mods) =>
      @run(keys.command_for(@studio.mode, tui.Keystroke { key, mods }) else return false)
    :paste(text) if @studio.mode is :typing(_) => @run(:act(:write(text)))
    :paste(_) => @notice.replace_first("Text can only be pasted while you're typing.")
    else => return false
  }

  true
}

pub fn App.run(edit self, command: Command) {
  // An export writes whenever no work is in its way, and writes the export of what's seen.
  claim (command is :export or (old @auto_exports and art_file.save returned _))
    == (art_file.holds_artwork called)
  claim (art_file.holds_artwork returned false) == (io.save called or art_file.write_if_free called)
  spec printed = export.colored_text(old @studio.workspace.artwork.flattened())
  claim before io.save(_, text, _) { text == printed }
  claim before art_file.write_if_free(_, text) { text == printed }

  // Only the export command replaces a file that's being spared, and only such a file is spared.
  claim before io.save(_, _, _) { command is :export or not old @spares_export }
  claim before art_file.write_if_free(_, _) { command is :save and old @spares_export }

  // Nothing but a save writes to a file that was found to hold a work.
  claim before io.save(target, _, _) { last art_file.holds_artwork(target) returned false }
  claim never uses files except [
    art_file.save,
    art_file.holds_artwork,
    io.save,
    art_file.write_if_free,
  ]

  // No command quits while there's unsaved work. Quitting asks instead.
  claim if @has_quit and not old @has_quit {
    @studio.workspace.artwork == @saved and @failed_saves.is_empty()
  }

  claim if command is :quit { @has_quit or @dialog is some(:unsaved) }

  @notice = Notice {}
  match command {
    :act(action) => @act(action) catch refusal { @notice = Notice(refusal.message) }
    :open(dialog) => @dialog = dialog
    :choose(cell_part) => @dialog = :ink(cell_part, @studio.ink)
    :save => @save(:ask, :stay)
    :export => _ = @export(replaces: true)
    :quit => if @has_unsaved_work() { @dialog = :unsaved } else { @has_quit = true }
  }
}

fn App.act(edit self, action: Action) {
  @studio.apply(action)
  if action is :keep_stamp { @notice = Notice("It's on the shelf of stamps.") }
}

// Floats the picture in a file that the user has named.
pub fn App.bring_in(edit self, name: Str) {
  // No file changes, and nor does the work or its undo history.
  claim never uses files except [files.read]
  claim @studio.workspace.artwork == old @studio.workspace.artwork
  claim @studio.undoable() == (old @studio).undoable()
    and @studio.redoable() == (old @studio).redoable()

  @dialog = none
  if name.is_empty() { return }
  imported = source_file.read(art_file.path_named(name)) catch e {
    @dialog = match e {
      art_file.NameIsDash(_) => :bring_in(name, dash_advice)
      source_file.Refused(reason) => :bring_in(name, "Couldn't bring it in:\n{reason}")
    }

    return
  }

  @notice = warning_for(imported)
  @act(:bring_in(imported.picture)) catch refusal { @notice = Notice(refusal.message) }
}

const dash_advice = "For a file named -, write ./-"

spec fn has_saved() -> Bool { art_file.save returned _ or art_file.save_as returned _ }

// Whether a save has written this work to the file whose export is `target`.
spec fn is_export_of_save(target: Path, artwork: Artwork) -> Bool {
  (any art_file.save(path, saved, _, _) returned _ {
    target == art_file.export_path(path) and saved == artwork
  })
    or any art_file.save_as(path, saved, _) returned _ {
      target == art_file.export_path(path) and saved == artwork
    }
}

pub fn App.save(edit self, if_changed: IfChanged, next: AfterSave) {
  // After a save that didn't succeed, no version of the work counts as saved.
  claim @failed_saves.is_empty() == (art_file.save returned _)

  // With the option, just a save that succeeds is followed by the export, of what it saved.
  claim (write_export called) == (@auto_exports and has_saved())
  claim before write_export(target, artwork, _) { is_export_of_save(target, artwork) }
  claim before write_export(_, _, replaces) { replaces != old @spares_export }
  claim never uses files except [art_file.save, write_export]

  // It quits only once the save has succeeded, and any export too.
  claim @has_quit
    == (old @has_quit or (next is :quit and has_saved() and not write_export failed _))

  @dialog = none
  @write_own_file(if_changed) catch e {
    match e {
      art_file.ChangedElsewhere(_) => @dialog = :overwrite(:stay)
      io.Error(reason) => @notice = Notice("Couldn't save {reason}")
    }

    return
  }

  @finish_save(next)
}

// Saves under a name that the user has typed, which is then the work's.
pub fn App.save_as(edit self, name: Str, if_taken: IfTaken, next: AfterSave) {
  // Only an ordinary save writes to the work's own file, and it still minds other writers.
  claim before art_file.save(target, _, _, if_changed) {
    target == old @path
      and if_changed is :ask
      and last art_file.is_same_file(_, old @path) returned true
  }

  claim before art_file.save_as(target, _, _) {
    last art_file.is_same_file(target, old @path) returned false
  }

  // No other file is replaced without leave.
  claim before art_file.save_as(_, _, given) { given == if_taken }

  // Nor is an export, unless this is an ordinary save and the export isn't being spared.
  claim before write_export(_, _, replaces_export) {
    replaces_export
      == (not old @spares_export and last art_file.is_same_file(_, old @path) returned true)
  }

  claim never uses files except [
    art_file.is_same_file,
    art_file.save,
    art_file.save_as,
    write_export,
  ]

  // The work and its undo history are left alone.
  claim identical(@studio, old @studio)

  // The work's file is then the one that was written.
  claim every art_file.save_as(written, _, _) returned _ { written == @path }
  claim every art_file.save(written, _, _, _) returned _ { written == @path }

  // With the option, just a save that succeeds is followed by the export, of what it saved.
  claim (write_export called) == (@auto_exports and has_saved())
  claim before write_export(target, artwork, _) { is_export_of_save(target, artwork) }

  // Until a save succeeds, the studio stays open on the old file, and what was unsaved still is.
  claim if has_saved() {
    @saved == @studio.workspace.artwork
      and @failed_saves.is_empty()
      and @has_quit == (old @has_quit or (next is :quit and not write_export failed _))
  } else {
    @path == old @path
      and @saved == old @saved
      and @failed_saves.size >= old @failed_saves.size
      and @has_quit == old @has_quit
  }

  @dialog = none
  if name.is_empty() { return }
  @write_to(art_file.path_named(name), if_taken) catch e {
    @dialog = match e {
      art_file.NameTaken(_) => :replace(name, next)
      art_file.ChangedElsewhere(_) => :overwrite(next)
      art_file.NameIsDash(_) => :save_as(name, dash_advice, next)
      io.Error(reason) => :save_as(name, "Couldn't save {reason}", next)
    }

    return
  }

  @finish_save(next)
}

// Every save that succeeds ends here.
fn App.finish_save(edit self, next: AfterSave) {
  @notice = Notice("Saved {@path.display()}")
  lacks_export = @auto_exports and not @export(replaces: not @spares_export)
  if next is :quit {
    if lacks_export { @notice.holds_quit = true } else { @has_quit = true }
  }
}

fn App.write_to(edit self, path: Path, if_taken: IfTaken) {
  if art_file.is_same_file(path, @path) { return @write_own_file(:ask) }
  artwork = @studio.workspace.artwork
  art_file.save_as(path, artwork, if_taken)
  @path = path
  @saved = artwork
  @failed_saves.clear()
  @spares_export = true
}

fn App.write_own_file(edit self, if_changed: IfChanged) {
  artwork = @studio.workspace.artwork

  var expected = copy @failed_saves
  if @saved is some(saved) { expected.push(saved) }
  art_file.save(@path, artwork, expected, if_changed) catch e {
    @failed_saves.push(artwork)
    fail e
  }

  @saved = artwork
  @failed_saves.clear()
}

// Adds how it went to the notice, and returns whether it was written. Unless it `replaces`, this
// only writes to a name that's free.
fn App.export(edit self, replaces: Bool) -> Bool {
  path = art_file.export_path(@path)
  write_export(path, @studio.workspace.artwork, replaces) catch e {
    message = match e {
      HoldsArtwork(_) =>
        "Couldn't export, since that would replace the work saved in {path.display()}"
      art_file.NameTaken(_) =>
        "Not exported, since {path.display()} exists. To replace it, press e."
      io.Error(reason) => "Couldn't export {reason}"
    }

    @notice.messages.push(message)
    return false
  }

  @spares_export = false
  @notice.messages.push("Exported {path.display()}")
  true
}

data HoldsArtwork {}

fn write_export(path: Path, artwork: Artwork, replaces: Bool) {
  // If it succeeds, it has written the text that --print gives.
  spec printed = export.colored_text(artwork.flattened())
  claim if succeeds {
    (any io.save(target, text, _) returned _ { target == path and text == printed })
      or any art_file.write_if_free(target, text) returned _ { target == path and text == printed }
  }

  // It replaces no file without leave, and never a saved work.
  claim before io.save(target, _, _) {
    replaces and target == path and last art_file.holds_artwork(target) returned false
  }

  claim before art_file.write_if_free(_, _) { not replaces }
  claim never uses files except [art_file.holds_artwork, io.save, art_file.write_if_free]

  if art_file.holds_artwork(path) { fail HoldsArtwork {} }
  text = export.colored_text(artwork.flattened())
  if replaces { io.save(path, text) } else { art_file.write_if_free(path, text) }
}
