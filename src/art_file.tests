import file_details
import system { FakeDisk }
import ./export
import ./helpers/pictures { Sample, artwork_of, picture }

with Fs, Disk, FileInfo, FileControl = FakeDisk.new()

test "a power cut during a save leaves the old work or the new" {
  (earlier, later) = (Artwork(1, 1), Artwork(2, 2))
  save("art", earlier, [])
  Disk.power_loss_after = each(0..12)
  var is_saved = true
  save("art", later, [earlier]) catch _ { is_saved = false }
  Disk.restart(each(0..10))
  found = load("art")
  expect found == later or (not is_saved and found == earlier)
}

test "a damaged file is refused, or else prints nothing but glyphs and color codes" (
  sample: Sample,
  position: u16,
  new_byte: u8?,
) {
  grid = sample.grid()
  var contents = encode(artwork_of([grid], stamps: [grid]))
  index = Int(position) % contents.size
  if new_byte is some(byte) { contents[index] = byte } else { contents.truncate(index) }
  artwork = decode(contents) else return
  expect new_byte is not none
  text = export.colored_text(artwork.flattened()).replace("\x1b[", "").replace("\n", "")
  expect text.char_list().all(character => not character.is_unsafe_to_print())
}

test "a file can't smuggle an escape character into a cell" {
  contents = encode(artwork_of([picture("Z")]))
  expect decode(contents.replace("Z", "Y"))?.layers.first()?.grid == picture("Y")
  expect decode(contents.replace("Z", "\x1b")) is none
}

test "a link that leads to no file yet is a free name, and is taken once it leads to one" {
  file_details.make_symlink("art", "link")
  save_as("link", Artwork(1, 1), :ask)
  expect save_as("link", Artwork(2, 2), :ask) fails NameTaken {}
  expect load("art") == Artwork(1, 1)
}

test "a saved work is known under any name, and nothing else is taken for one" {
  save("art", Artwork(1, 1), [])
  file_details.make_symlink("art", "link")
  io.save("export", export.colored_text(picture("a")))
  io.make_folders("folder")
  expect holds_artwork("art") and holds_artwork("link")
  expect not holds_artwork("export")
    and not holds_artwork("folder")
    and not holds_artwork("missing")
}
