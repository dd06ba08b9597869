// A file that a picture is brought in from.
import io
import ./art_file
import ./export
import ./text_reader { Imported, Unfit, end_of_text }

pub type Refused = unreadable(io.Error) | too_large | unfit(Unfit)

Refused is Shown {
  fn text(self) -> LogLine {
    match self {
      :unreadable(e) if e.reason is :not_file => "it's a pipe or the like, not an ordinary file"
      :unreadable(e) => "{e.reason}"
      :too_large => "it's over 256 MB"
      :unfit(unfit) => unfit.message
    }
  }
}

// Any more might not fit in memory, and would take too long to read even if it did.
const max_source_bytes = 256 << 20

pub fn read(path: Path, max_bytes: Size = max_source_bytes) -> Imported {
  claim never uses files except [files.read]

  contents = read_start(path, max_bytes + 1) catch e { fail Refused.unreadable(e) }
  if contents.size > max_bytes {
    is_ended_text = contents.has(end_of_text) and not art_file.starts_like_artwork(contents)
    if not is_ended_text { fail Refused.too_large }
  }

  picture_in(contents) catch e { fail Refused.unfit(e) }
}

fn picture_in(contents: [u8]) -> Imported {
  artwork = art_file.decode(contents) else return text_reader.read(contents)
  text_reader.read(export.colored_text(artwork.flattened()))
}

fn read_start(path: Path, max_bytes: Size) -> List<u8> {
  // Just opening a pipe or a device can disturb it.
  if io.stat(path) is some(found) { check_ordinary(path, found) }
  file = io.open(path)
  opened = file.stat()
  check_ordinary(path, opened)

  // Going by its size keeps this from waiting on a file such as /proc/kmsg, which has no end.
  var contents = List.filled(min(opened.size, max_bytes), u8(0))
  contents.truncate(file.read_at(0, edit contents))
  contents
}

fn check_ordinary(path: Path, stat: io.Stat) {
  if stat.kind is :folder { fail io.error(path, :is_folder) }
  if stat.kind is not :file { fail io.error(path, :not_file) }
}
