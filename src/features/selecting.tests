// How a selected cell is marked.
import system { FakeDisk }
import /test/key_codes { to_far_corner }
import ../cell { Cell, Color, Glyph }
import ../grid { Grid }
import ../helpers/player { Player, rows_of_bars }
import ../helpers/screens { Theme }
import ../ink { Ink }

with Fs, Disk, FileInfo, FileControl = FakeDisk.new()

test "a selected cell is marked even if reverse video alone wouldn't change its look" {
  var player = Player(1, 1)
  player.app.studio.ink = each(
    Ink { glyph: ' ', background: 15 },
    Ink { glyph: '█', foreground: 1, background: 1 },
    Ink { glyph: 'a', foreground: 0 },
    Ink { glyph: '▒' },
  )

  plain = screens.spots(player.press(" "))[1][0]
  selected = screens.spots(player.press("v"))[1][0]
  expect not selected.looks_like(plain, :dark)
}

test "selecting a cell changes how it looks, in any two colors, on dark and light terminals" {
  glyph: Glyph = each(' ', 'a', '░', '▒', '▓', '█')
  colors: List<Color> = List.filled_by(257, i => u8.of(i))  // The last is none.
  grid = Grid.filled_by(257, 257, point => Cell(glyph, colors[point.x], colors[point.y]))
  var player = Player.with_picture(grid, (257, 257 + rows_of_bars))
  plain = screens.spots(player.press(""))
  selected = screens.spots(player.press("v{to_far_corner}"))
  for point in player.app.studio.workspace.artwork.canvas().points() {
    (before, after) = (plain[point.y + 1][point.x], selected[point.y + 1][point.x])
    for theme in Theme.all { expect not after.looks_like(before, theme) }
  }
}
