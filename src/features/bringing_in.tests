// Bringing a picture into the open work, with I.
import io
import system { FakeDisk }
import /test/key_codes { esc, right }
import ../cell { Cell }
import ../grid { Grid }
import ../helpers/player { Player }

with Fs, Disk, FileInfo, FileControl = FakeDisk.new()

// A canvas of 10 by 2 that's filled with ~ on blue, with the pen in the third column.
fn player_at_sea() -> Player {
  io.save("pic", "(a b")
  var player = Player.with_picture(Grid.filled_by(10, 2, _ => Cell('~', none, 4)), (80, 24))
  player.press("{right}{right}")
  player
}

test "a picture that's brought in floats at the pen, and is then like a stamp" {
  var player = player_at_sea()
  sea = copy player.app.studio.workspace
  screen = player.press("Ipic\r").text()
  expect screen.contains("Floating") and screen.contains("~~(a~b~~~~")
  expect screen.contains("enter drop") and not player.app.has_unsaved_work()
  player.press(esc)
  expect player.app.studio.workspace == sea

  for (keys, row) in [("\r", "~~(a~b~~~~"), ("h\r", "~~b~a)~~~~")] {
    player.press("Ipic\r{keys}")
    expect player.canvas() == "{row}|~~~~~~~~~~"
    expect player.app.studio.workspace.grid().rows[0].value.all(cell => cell.background == 4)
    player.press("u")
    expect player.app.studio.workspace.artwork == sea.artwork
  }

  expect player.press("Ipic\rs{esc}s").text().contains("1. 4×1")
  expect player.app.studio.workspace.artwork.layers == sea.artwork.layers
  expect io.read_text("pic") == "(a b"
}

test "Esc, an empty name or a failure brings nothing in, and leaves a lowered pen down" {
  var player = player_at_sea()
  player.press("d")
  before = copy player.app.studio
  player.press(each("Ipic{esc}", "I\r", "Imissing\r{esc}", "I-\r{esc}"))
  expect player.app.studio == before and player.app.dialog is none
}

test "a picture can't be brought in on a hidden layer" {
  var player = player_at_sea()
  expect player.press("hIpic\r").text().contains("This layer is hidden")
  expect player.app.studio.mode is :pen_up and player.app.dialog is none
}

test "from 40 columns up, the bottom row names the first inexact line until the next key" {
  io.save("pic", "a" + "\n".repeat(12344) + "\x07")
  var player = Player.with_picture(Grid(2, 2), (each(40, 80, 200), 24))
  expect player.press("Ipic\r").text().lines()[23].contains("line 12345 ")
  expect not player.press(right).text().contains("12345")
}
