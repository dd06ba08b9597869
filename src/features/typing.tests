// Typing and pasting text on the canvas.
import io
import system { FakeDisk }
import /test/key_codes { backspace, esc, pasted, right }
import ../helpers/player { Player }

with Fs, Disk, FileInfo, FileControl = FakeDisk.new()

test "while typing, letters are text, and a new line starts under the first" {
  var player = Player(5, 2)
  player.press("{right}tq U\rén{backspace}x{esc} ")
  expect player.canvas() == ".q.U.|.éx█."
}

test "text that passes an edge is cut off" {
  var player = Player(3, 1)
  player.press("tabcde{backspace}\rz")
  expect player.canvas() == "abc"
}

test "a paste is one change, and is refused whole if a character wouldn't fit a cell" {
  var player = Player(2, 2)
  player.press("t")
  player.session.send_event(:paste(each("a漢", "a\x1b[2J", "a\t")))
  expect player.press("").text().contains("one column wide") and player.canvas() == "..|.."
  player.session.send_event(:paste("ab\r\ncd"))
  player.press(esc)
  expect player.canvas() == "ab|cd"
  player.press("u")
  expect player.canvas() == "..|.."
}

test "with the pen up, a paste isn't taken for keys" {
  var player = Player(5, 1)
  rows = player.press(pasted("fwq")).text().lines().map(row => Text(row))
  expect rows[22] == "Text can only be pasted while you're typing." and not rows[0].contains("*")
  expect io.list_names(".").is_empty() and not player.app.has_quit
}
