// Adding, naming, ordering and hiding layers.
import system { FakeDisk }
import /test/key_codes { esc, right }
import ../helpers/pictures { sketch }
import ../helpers/player { Player }

with Fs, Disk, FileInfo, FileControl = FakeDisk.new()

test "layers are added, named, reordered and deleted" {
  var player = Player(2, 1)
  expect player.press("tab{esc}ntc{esc}NTitle\r").text().contains("Title (2/2)")
  expect player.canvas() == "ac" and player.press("]").text().contains("top layer")
  expect player.press("\{").text().contains("Title (1/2)") and player.canvas() == "ab"
  expect player.press("[").text().contains("bottom layer")
  expect player.press("]XX").text().contains("only layer") and player.canvas() == ".c"
}

test "a hidden layer isn't shown, and can't be painted on" {
  var player = Player(2, 1)
  expect player.press("ta{esc}h").text().contains("(1/1, hidden)") and player.canvas() == ".."
  expect player.press(each(" ", "d", "x", "f", "l", "t", "v"))
    .text()
    .contains("This layer is hidden")
  expect player.press("h").text().contains("Pen up") and player.canvas() == "a."
}

test "a lifted selection can be dropped on another layer, but not on a hidden one" {
  var player = Player(2, 1)
  expect player.press(" nhn[[v\r]\r").text().contains("This layer is hidden")
  expect player.canvas() == "█."
  player.press("]{right}\r")
  layers = player.app.studio.workspace.artwork.layers
  expect layers.map(layer => sketch(layer.grid)).join(" ") == ".. .. .█"
}

test "a layer's name is trimmed, and a blank one changes nothing" {
  var player = Player(5, 1)
  player.press(" vsvss{esc}N  Sky \rN \r")
  expect player.app.studio.workspace.artwork.layers[0].name == "Sky"
  expect player.press("u").text().contains("Layer 1 (1/1)")
}
