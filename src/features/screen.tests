// The canvas and the rows around it.
import io
import random
import system { FakeDisk }
import extra/term_ui as ui
import /test/key_codes { down, esc, right, to_far_corner }
import ../app { App }
import ../art_file
import ../artwork { Artwork }
import ../helpers/pictures { Sample, SampleLength, artwork_of }
import ../helpers/player { Player, random_key, rows_of_bars }
import ../helpers/viewer { Viewer }

with Fs, Disk, FileInfo, FileControl = FakeDisk.new()

test "the screen shows the canvas, the pen and the keys" {
  var player = Player(4, 2)
  screen = player.press("d{right}{down}")
  rows = screen.text().lines().map(row => Text(row))
  expect rows[0].contains("Pen down") and rows[0].contains("2,2 of 4×2")
  expect rows[1].starts_with("██  ·") and rows[2].starts_with(" █  ·")
  expect rows[22].contains("space paint") and screen.cursor == (1, 2)
}

test "a large canvas scrolls to follow the pen" {
  var player = Player(200, 50)
  screen = player.press("{to_far_corner} ")
  expect screen.cursor == (79, 20) and screen.text().lines()[20].ends_with("█")
}

test "a terminal shows what the export prints, and marks just the selected cells" (
  sample: Sample,
  room_across: SampleLength,
  room_down: SampleLength,
  seed: u64,
) {
  var viewer = Viewer(artwork_of([sample.grid()]), room_across, room_down + rows_of_bars)
  var rng = random.new(seed)
  for step in 0..60 {
    // Random keys would mostly stay in a dialog or a shape, so this often leaves it.
    viewer.press(if step % 6 == 0 { esc } else { random_key(edit rng) })
    if viewer.player.app.dialog is none { viewer.expect_export() }
  }
}

test "a refusal is shown until the next key" {
  var player = Player(2, 1)
  expect player.press("u").text().contains("nothing to undo")
  expect not player.press(" ").text().contains("nothing to undo")
  expect player.canvas() == "█."
}

test "a long name or a narrow screen doesn't hide why a save wasn't exported" {
  name = each("art", "w".repeat(200))
  io.make_folders("./{name}.ans")
  var player = Player {
    app: App(art_file.path_named(name), Artwork(2, 1), auto_exports: true),
    session: ui.Session.new((each(20, 40, 80), 30)),  // The longest message takes 24 rows.
  }

  shown = player.press(" qy").text().words().list().join("")
  expect shown.ends_with("Saved{name}Couldn'texport\"{name}.ans\":it'safolder")
  expect player.press("x").text().lines()[28].contains("all keys")
}
