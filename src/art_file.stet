// The file that an artwork is kept in.
import bytes
import file_details
import io
import settings
import system
import ./artwork { Artwork }

pub data NotAnArtwork {}

// Something else has written the file since this studio last read or saved it.
pub data ChangedElsewhere {}

// Another file has the name that a work was to be saved under.
pub data NameTaken {}

// On the command line "-" isn't accepted as FILE, so a work of that name wouldn't open by it.
pub data NameIsDash {}

// Reads a name that the user has typed, as FILE is read on the command line. Like FILE, it may lead
// anywhere.
pub fn path_named(name: Str) -> Path {
  if name == "-" { fail NameIsDash {} }
  system.any_path(name)
}

// Where the work in this file is exported to.
pub fn export_path(path: Path) -> Path { "{path}.ans" }

// Whether two names lead to one file, which needn't exist yet. A name that can't be followed leads
// to none, so a work whose folder is out of reach can still be saved elsewhere.
pub fn is_same_file(first: Path, second: Path) -> Bool {
  {
    (a, b) = (file_details.resolve_link(first), file_details.resolve_link(second))
    io.is_same_file(a, b) or (io.is_within(a, b) and io.is_within(b, a))
  } catch _ {
    false
  }
}

fn encode(artwork: Artwork) -> List<u8> {
  claim decode(result) == artwork

  bytes.encode(artwork)
}

pub fn decode(contents: [u8]) -> Artwork? { bytes.try_decode<Artwork>(contents) }

// Every saved work starts with the names of its fields.
pub fn starts_like_artwork(contents: [u8]) -> Bool {
  field_names(contents) == field_names(encode(Artwork(1, 1)))
}

fn field_names(contents: [u8]) -> [u8]? {
  var reader = try bytes.In.of(contents, 0)
  reader.names()
}

pub fn load(path: Path) -> Artwork {
  // What's opened is what the file's bytes decode to, and bytes that decode are never refused.
  claim if succeeds {
    any io.read(opened, _) returned contents { opened == path and decode(contents) == result }
  } else {
    not any io.read(_, _) returned contents { decode(contents) is not none }
  }

  decode(io.read(path)) else fail NotAnArtwork {}
}

// Whether this is a saved work, or a link to one.
pub fn holds_artwork(path: Path) -> Bool {
  // Reading a pipe could wait for ever.
  io.stat(path)?.kind is some(:file) and decode(io.read(path)) is not none
}

// What a save does if something else has written the work's own file.
pub type IfChanged = ask | overwrite

// Replaces the work's own file in one step. It has been changed elsewhere if it holds neither this
// work nor one of the `expected` versions.
pub fn save(path: Path, artwork: Artwork, expected: [Artwork], if_changed: IfChanged = :ask) {
  // A save that succeeds has gone through the one call that replaces a file whole.
  claim if succeeds {
    any io.update(updated, _) returned _ { updated == path }
  }

  claim never uses files except [io.update]

  io.update(path, contents => {
    claim if succeeds { decode(result) == artwork }

    if if_changed is :ask and contents is some(existing) {
      found = decode(existing) else fail ChangedElsewhere {}
      if found != artwork and not expected.has(found) { fail ChangedElsewhere {} }
    }

    encode(artwork)
  })
}

// What a save under a new name does if another file has that name.
pub type IfTaken = ask | replace

// A save reads the file first, as it takes its turn with other studios' saves. A file that's larger
// than this, such as a film, might not fit in memory.
const most_bytes_worth_reading = 1 << 28

// Saves under a name that isn't the work's yet. Any file that it replaces goes in one step.
pub fn save_as(path: Path, artwork: Artwork, if_taken: IfTaken) {
  // If it succeeds, it has written the work to that file.
  claim if succeeds {
    (any write_if_free(written, contents) returned _ {
      written == path and decode(contents) == artwork
    })
      or (any io.save(written, contents, _) returned _ {
        written == path and decode(contents) == artwork
      })
      or any io.update(updated, _) returned _ { updated == path }
  }

  // It replaces no file without leave.
  claim before io.save(_, _, _) { if_taken is :replace }
  claim before io.update(_, _) { if_taken is :replace }
  claim never uses files except [files.read, write_if_free, io.save, io.update]

  if if_taken is :ask {
    write_if_free(path, encode(artwork))
  } else if io.stat(path)?.size is some(size) and size > most_bytes_worth_reading {
    io.save(path, encode(artwork))
  } else {
    io.update(path, _ => {
      claim decode(result) == artwork

      encode(artwork)
    })
  }
}

// Writes a new file, or fails with NameTaken. Like any save it follows a link, so a link that leads
// to no file yet is a free name.
pub fn write_if_free(path: Path, contents: [u8]) {
  claim if succeeds {
    any io.save_new(written, data, _) returned _ {
      data == contents and any file_details.resolve_link(named) returned target {
        named == path and target == written
      }
    }
  }

  claim never uses files except [file_details.resolve_link, io.save_new, check_can_save]

  target = file_details.resolve_link(path)
  io.save_new(target, contents) catch io.Error { reason: :exists, .. } {
    check_can_save(path)  // There's no point in offering to replace a folder, say.
    fail NameTaken {}
  }
}

data Abandoned {}

// Fails if a save couldn't even begin. It leaves the file as it is, or missing.
pub fn check_can_save(path: Path) {
  io.save_with(path, _ => fail Abandoned {}) catch Abandoned(_) {}
}

// Keeps work that the user had no chance to save, beside its file or else in the home folder, and
// returns where it is.
pub fn rescue(path: Path, artwork: Artwork) -> Path {
  // The work is in the file that's named, and no file has been replaced to put it there.
  claim if succeeds {
    any io.save_new(written, contents, _) returned _ {
      written == result and decode(contents) == artwork
    }
  }

  claim never uses files except [io.save_new]

  rescue_beside(path, artwork) catch e {
    home = settings.path("HOME") else fail e
    rescue_beside("{home}/textart", artwork)
  }
}

fn rescue_beside(path: Path, artwork: Artwork) -> Path {
  contents = encode(artwork)
  var number = 1
  loop {
    copy_path: Path = "{path}.rescued-{number}"
    io.save_new(copy_path, contents) catch io.Error { reason: :exists, .. } {
      number += 1
      continue
    }

    return copy_path
  }
}
