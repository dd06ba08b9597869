// The list of keys that ? opens.
import system { FakeDisk }
import /test/key_codes { down, esc }
import ../grid { Grid }
import ../helpers/player { Player, TallEnough, WideEnough }
import ../keys

with Fs, Disk, FileInfo, FileControl = FakeDisk.new()

test "the help shows every key on a small terminal, and keys don't paint through it" {
  var player = Player(1, 1)
  screen = player.press("? ").text()
  for binding in keys.bindings(:pen_up) { expect screen.contains("{binding.key} {binding.help}") }
  expect not player.press(esc).text().contains("Keys") and player.canvas() == "."
}

// Opens the help, and returns each screen that's seen on the way down to its end.
fn help_screens(columns: Int, rows: Int) -> List<Text> {
  var player = Player.with_picture(Grid(1, 1), (columns, rows))
  var seen: List<Text> = [player.press("?").text()]
  loop {
    screen = player.press(down).text()
    if screen == seen.last() { return seen }
    seen.push(screen)
  }
}

test "on a narrow terminal, the help's last keys can be read too" {
  seen = help_screens(each(40, 60), 24)
  for entry in ["3 fill by background", "I bring in a file", "z resize canvas"] {
    expect seen.any(screen => screen.contains(entry))
  }
}

test "from 40 columns up, all of the help can be read, with the down arrow if need be" (
  columns: WideEnough,
  rows: TallEnough,
) {
  // The hints below the dialog name some of the keys too, so just what's inside it counts.
  inside = help_screens(columns, rows).flat_map(
    screen => screen.lines().filter_map(row => row.cut_text("│").1.map(rest => Text(rest)))
  )
  for binding in keys.bindings(:pen_up) {
    expect inside.any(row => row.contains(" {binding.key} {binding.help} "))
  }

  for words in ["Arrows move", "pen.", "escape close"] {
    expect inside.any(row => row.contains(words))
  }
}

test "at 80 by 24, the help is in three columns, and doesn't scroll" {
  [screen] = help_screens(80, 24) else panic("it scrolled")
  rows = screen.lines()
  expect rows[2].starts_with("·╭ Keys ") and rows[21].starts_with(" ╰")
  expect rows[8]
    == "·│     d pen down/up           m next ink effect       3 fill by background   │·"
  expect rows[18]
    == "·│     v select                R solid box                                    │·"
}
