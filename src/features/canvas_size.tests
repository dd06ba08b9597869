// Resizing, and the limit on a canvas's size.
import bytes
import server/scenarios { read_file_bytes, run_command, write_file }
import /test/key_codes { down, esc, left, right, shift_down, shift_right, up }
import ../artwork { Artwork }
import ../cell
import ../geometry { Point }
import ../helpers/player { Player }
import ../main { open, press, printed, screen, with_studio }

with scenarios

test "resizing cuts off only what's outside the size that's kept" {
  var player = Player(3, 1)
  expect player.press("tabc{esc}z{left}{left}{left}").text().contains("of 1×1")
  player.press("{right}{down}\r")
  expect player.canvas() == "ab|.."
  player.press("u")
  expect player.canvas() == "abc"
}

test "a size over the limit is refused, with a message that gives the limit" {
  (option, size) = (each("--width", "--height"), each("1001", "1000000000000", "9".repeat(30)))
  with_studio(() => {
    result = run_command("art {option} {size}")
    expect result.exit_code == 2
    expect result.stderr.contains(option) and result.stderr.contains("1 to 1000")
    expect read_file_bytes("art") is none
  })
}

test "a canvas may be as large as the limit, and a resize stops there" {
  with_studio(() => {
    expect screen(open("large --width 1000 --height 1000")).contains("of 1000×1000")
    studio = open("art --width 996 --height 3")
    press(studio, "z{shift_right}\rw", "Saved")
    expect screen(studio).contains("of 1000×3")
  })
}

test "a resize goes as far as the limit, or back to a side's length if that's over the limit" {
  (start, longest) = each((996, 1000), (1000, 1000), (1200, 1200))
  is_across = each(true, false)
  (shrink, leap) = if is_across { (left, shift_right) } else { (up, shift_down) }
  var player = if is_across { Player(start, 1) } else { Player(1, start) }
  player.press("z{shrink}{leap}{leap}\r")
  artwork = player.app.studio.workspace.artwork
  expect (artwork.width, artwork.height) == if is_across { (longest, 1) } else { (1, longest) }
}

test "a work that's over the limit opens, prints and saves whole, and can't grow that side" {
  with_studio(() => {
    var wide = Artwork(1200, 3)
    wide.layers[0].grid.set(Point(1199, 0), cell.Cell('Z', none, none))
    write_file("art", bytes.encode(wide))
    row = " ".repeat(1199) + "Z\n"
    expect printed("art") == row
    studio = open("art")
    press(studio, "z{right}{down}\rw", "Saved")
    expect screen(studio).contains("of 1200×4") and printed("art") == row
    press(studio, "z{left}\r", "of 1199×4")
  })
}

test "a side that's over the limit and has been shrunk comes back only by undo" {
  var player = Player(1200, 1)
  expect player.press("z{left}\rz{right}\r").text().contains("of 1199×1")
  expect player.press("u").text().contains("of 1200×1")
}
