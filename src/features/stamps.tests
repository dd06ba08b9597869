// Keeping stamps on the shelf, and flipping them.
import system { FakeDisk }
import /test/key_codes { down, end, esc, home, left, right, up }
import ../cell { Cell }
import ../grid { Grid }
import ../helpers/pictures { Sample, artwork_of, sketch }
import ../helpers/player { Player }
import ../helpers/screens
import ../helpers/viewer { Viewer, as_exported, stamp_area }

with Fs, Disk, FileInfo, FileControl = FakeDisk.new()

test "a stamp is kept, chosen from the shelf and flipped, and stays on the shelf as it was" {
  var player = Player(6, 2)
  player.press("t(/{esc}{home}vsv{right}s")
  expect player.press("{down}s{down}").text().contains("2. 2×1")
  player.press("\r {end}h\r")
  expect player.canvas() == `(/....|(/..\)`
  expect player.app.studio.workspace.artwork.stamps.map(sketch).join(" ") == "( (/"
}

test "each flip key flips its own way" {
  (key, expected) = each(("h", `\)|b╗`), ("v", `╚b|(\`))
  var player = Player(2, 2)
  player.press("t(/\r╔b{esc}v{up}{left}\r{key}\r")
  expect player.canvas() == expected
}

test "the last stamp can be deleted, and undo brings it back" {
  var player = Player(2, 1)
  expect player.press(" vssx").text().contains("no stamps yet")
  expect player.press("{esc}us").text().contains("1. 1×1")
}

test "the shelf shows each stamp as it would be exported, and nothing of the canvas behind it" (
  first: Sample,
  second: Sample,
) {
  stamps = [first.grid(), second.grid()]
  var viewer =
    Viewer(artwork_of([Grid.filled_by(80, 20, _ => Cell('x', 2, 3))], stamps: stamps), 80, 24)
  for (key, chosen) in [("s", 0), (down, 1), (up, 0)] {
    viewer.press(key)
    spots = screens.spots(viewer.terminal.frame(0))
    printed = as_exported(stamps[chosen])
    for point in stamp_area.points() {
      spot = spots[point.y][point.x]
      expect not spot.style.reverse and spot.cell() == printed.at(point.minus(stamp_area.corner))
    }
  }
}

test "a stamp isn't kept twice" {
  var player = Player(5, 1)
  shelf = player.press(" vsvss").text()
  expect shelf.contains("1. 1×1") and not shelf.contains("2. ")
}
