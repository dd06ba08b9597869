// The file that the open work belongs to: what it's known to hold, and the export beside it.
import io
import ./art_file { IfChanged, IfTaken }
import ./artwork { Artwork }
import ./export

// What an export does if a file already has its name.
pub type IfExportExists = spare | replace

pub type WorkFile {
  pub readonly path: Path,

  // This is the work as it was last opened or saved, if it has been.
  pub readonly saved: Artwork?,

  // A save can fail after it has replaced the file, which may then hold any of these instead.
  pub readonly failed_saves: List<Artwork> = [],
  pub readonly auto_exports: Bool,  // This says whether each save is followed by the export.

  // This is for that export. Until the work has been exported under a new name, a file there isn't
  // its export, so it's spared.
  pub readonly if_export_exists: IfExportExists = :replace,
}

pub fn WorkFile.new(path: Path, take saved: Artwork?, auto_exports: Bool) -> WorkFile {
  WorkFile { path, saved, auto_exports }
}

// Whether this version of the work counts as saved.
pub fn WorkFile.holds(self, artwork: Artwork) -> Bool {
  artwork == @saved and @failed_saves.is_empty()
}

pub fn WorkFile.save(edit self, artwork: Artwork, if_changed: IfChanged) {
  var expected = copy @failed_saves
  if @saved is some(saved) { expected.push(saved) }
  art_file.save(@path, artwork, expected, if_changed) catch e {
    @failed_saves.push(artwork)
    fail e
  }

  @saved = artwork
  @failed_saves.clear()
}

// Saves under a name that the user has typed, which is then the work's. If it leads to the work's
// own file, this is an ordinary save.
pub fn WorkFile.save_as(edit self, artwork: Artwork, name: Str, if_taken: IfTaken) {
  path = art_file.path_named(name)
  if art_file.is_same_file(path, @path) { return @save(artwork, :ask) }
  art_file.save_as(path, artwork, if_taken)
  self = WorkFile { path, saved: artwork, auto_exports: @auto_exports, if_export_exists: :spare }
}

// The export's name is that of a saved work.
pub data HoldsArtwork {}

pub fn WorkFile.export(edit self, artwork: Artwork, if_exists: IfExportExists) {
  // If it succeeds, it has written the text that --print gives.
  spec path = art_file.export_path(old @path)
  spec printed = export.colored_text(artwork.flattened())
  claim if succeeds {
    (any io.save(target, text, _) returned _ { target == path and text == printed })
      or any art_file.write_if_free(target, text) returned _ { target == path and text == printed }
  }

  // It replaces no file without leave, and never a saved work.
  claim before io.save(target, _, _) {
    if_exists is :replace and target == path and last art_file.holds_artwork(target) returned false
  }

  claim before art_file.write_if_free(_, _) { if_exists is :spare }
  claim never uses files except [art_file.holds_artwork, io.save, art_file.write_if_free]

  export_path = art_file.export_path(@path)
  if art_file.holds_artwork(export_path) { fail HoldsArtwork {} }
  text = export.colored_text(artwork.flattened())
  match if_exists {
    :spare => art_file.write_if_free(export_path, text)
    :replace => io.save(export_path, text)
  }

  @if_export_exists = :replace
}

// The rest is for claims about the calls that have been made.

pub spec fn has_saved() -> Bool { art_file.save returned _ or art_file.save_as returned _ }

// Whether a save has written this work to this file.
pub spec fn has_written(path: Path, artwork: Artwork?) -> Bool {
  (any art_file.save(target, written, _, _) returned _ { target == path and written == artwork })
    or any art_file.save_as(target, written, _) returned _ { target == path and written == artwork }
}

// Whether this is the same file as before, and no more of the work counts as saved in it.
pub spec fn WorkFile.is_no_more_saved_than(self, before: WorkFile) -> Bool {
  @path == before.path and @saved == before.saved and @failed_saves.size >= before.failed_saves.size
}
