// Characters that Unicode joins to their neighbors still get a cell each.
import random
import unicode
import server/scenarios
import /test/key_codes { end, esc, pasted, right, to_far_corner }
import ../artwork { Artwork }
import ../cell { Cell }
import ../geometry { Area, Point }
import ../grid { Grid }
import ../helpers/pictures { artwork_of }
import ../helpers/player { Player, rows_of_bars }
import ../helpers/screens
import ../helpers/viewer { Viewer, stamp_area }
import ../ink { Ink }
import ../main { open, press, printed, screen, with_studio }

with scenarios

test "a long line of a sign that joins its neighbor shows whole, as it prints" {
  sign = each("\u{ff9f}", "\u{ff9e}", "\u{e33}", "\u{93e}", "\u{bbe}", "\u{d4e}")
  with_studio(() => {
    studio = open("a --width 40 --height 2")
    press(studio, "g{pasted(sign)}\rl{end}\rw", "Saved")
    expect printed("a") == "{sign.repeat(40)}\n"
    for shown in [studio, open("a")] {
      expect screen(shown).lines()[1] == sign.repeat(40) + "·".repeat(40)
    }
  })
}

test "a long line of any character that a cell can hold shows whole" {
  set_time_limit(120s)
  glyphs = List
    .filled_by(0x20000, code => Char.of(u32(code)) else ' ')
    .filter(
      glyph => cell.is_glyph(glyph) and unicode.category(glyph) is not :unassigned | :private_use
    )
  expect glyphs.size > 30_000
  for some_glyphs in glyphs.chunks(1000) {
    grid = Grid.filled_by(20, some_glyphs.size, point => Cell(some_glyphs[point.y], none, none))
    var player = Player.with_picture(grid, (20, grid.height + rows_of_bars))
    screen = player.press("").text()
    for y, row in screen.lines()[1..][..grid.height] {
      expect row == "{some_glyphs[y]}".repeat(20).trim_end()
    }
  }
}

// Characters that take a column each, though Unicode joins some to the one before or after them.
const joiners: List<Char> = "\u{ff9f}\u{ff9e}\u{e33}\u{93e}\u{bbe}\u{d4e}\u{915}☺a ".char_list()

// Rows of 40 cells, in stretches that have one character or one pair of colors.
fn stretches(edit rng: random.Rng) -> Grid {
  var grid = Grid(40, 3), ink = Ink { glyph: joiners[0] }
  spacing = 1 + rng.below(30)
  for point in Area.between(Point(0, 0), Point(39, 2)).points() {
    if rng.below(spacing) == 0 { ink.glyph = joiners[rng.below(joiners.size)] }
    if rng.below(3 * spacing) == 0 { ink.foreground = u8(rng.below(3)) }
    if rng.below(3 * spacing) == 0 { ink.background = u8(rng.below(3)) }
    ink.paint(edit grid, [point])
  }

  grid
}

test "each cell shows by itself whatever is beside it, on the canvas and on the shelf" (seed: u64) {
  var rng = random.new(seed)
  grid = stretches(edit rng)
  var viewer = Viewer(artwork_of([grid], stamps: [grid]), 80, 24)
  viewer.press("")
  viewer.expect_export()

  viewer.press("s")
  on_shelf = screens.spots(viewer.terminal.frame(0))
  viewer.press("{esc}v{to_far_corner}")
  selected = screens.spots(viewer.terminal.frame(0))
  for point in viewer.player.app.studio.workspace.artwork.canvas().points() {
    expect on_shelf[stamp_area.corner.y + point.y][stamp_area.corner.x + point.x].cell()
      == grid.at(point)
    expect selected[1 + point.y][point.x].glyph == grid.at(point).glyph
  }
}

test "the halves of a flag can't be given colors that the export wouldn't print" {
  var viewer = Viewer(Artwork(3, 1), 80, 24)
  viewer.press(each("t🇩{esc}c{right}{right}\rt🇪{esc}", "g🇩\r {right}c{right}{right}\r "))
  viewer.expect_export()
}
