import file_details
import system { FakeDisk }
import ./artwork { Artwork }
import ./cell { Cell }
import ./geometry { Point }
import ./grid { Grid }
import ./helpers/pictures { artwork_of, picture }

with Fs, Disk, FileInfo, FileControl = FakeDisk.new()

fn refusal(path: Path, max_bytes: Size = 1000) -> Text {
  _ = read(path, max_bytes) catch e { return "{e}" }
  "none"
}

test "a saved work gives its visible layers, as far as they hold something" {
  var artwork =
    artwork_of([picture("....|.ab.|...."), picture("....|..c.|...."), picture("xxxx|xxxx|xxxx")])
  artwork.layers[2].is_visible = false
  art_file.save("art", artwork, [])
  file_details.make_symlink("art", "link")
  expect read(each("art", "link")) == Imported { picture: picture("...|.ac") }
}

test "a saved work's flags are replaced, as its export's would be" {
  art_file.save("art", artwork_of([picture("a.|\u{1f1eb}\u{1f1f7}")]), [])
  expect read("art") == Imported { picture: picture("a.|??"), inexact_line: 2 }
}

test "the limit is on a saved work's picture, and not on its canvas" {
  var wide = Artwork(1200, 1)
  for (x, expected) in [(1200, "nothing visible"), (999, "none"), (1000, "1000 columns")] {
    wide.layers[0].grid.set(Point(x, 0), Cell('Z', none, none))
    art_file.save_as("art", wide, :replace)
    expect refusal("art", max_source_bytes).contains(expected)
  }
}

test "what can't be read is refused with the reason" {
  io.make_folders("folder")
  io.save("secret", "x")
  file_details.chmod("secret", 0o000)
  expect refusal("missing") == "no such file or folder"
  expect refusal("folder") == "it's a folder"
  expect refusal("secret") == "access is denied"
}

test "a file with too many bytes is refused, unless it's text that ends in time" {
  for (text, expected) in [
    ("abcd", "none"),
    ("abcde", "over"),
    ("abcd\x1a...", "none"),
    ("abcde\x1a", "over"),
  ] {
    io.save("text", text)
    expect refusal("text", max_bytes: 4).contains(expected)
  }

  // Color 26 is saved as the byte of Ctrl-Z.
  grid = Grid.filled_by(50, 1, _ => Cell('x', 26, none))
  art_file.save("art", artwork_of([grid]), [])
  expect io.read("art")[..100].has(end_of_text) and refusal("art", max_bytes: 100).contains("over")
  expect read("art").picture == grid
}
