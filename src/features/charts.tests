// Choosing the ink's character and colors.
import random
import system { FakeDisk }
import extra/tui
import /test/key_codes { down, esc, left, right, up }
import ../cell { Cell, Color }
import ../helpers/player { Player, TallEnough, WideEnough }
import ../helpers/screens

with Fs, Disk, FileInfo, FileControl = FakeDisk.new()

test "the ink's character and colors are chosen from charts" {
  var player = Player(2, 1)
  player.press("g{down}{right}\rc{right}{right}\r")
  expect player.press("C{down}{left}\r ").text().contains("│││ 1 on 51")
  player.press("{right}gq\rc{right}{esc} ")
  grid = player.app.studio.workspace.grid()
  expect grid.rows[0].value == [Cell('│', 1, 51), Cell('q', 1, 51)]
}

test "a character that isn't in the chart can be pasted into it, if it fits a cell" {
  var player = Player(1, 1)
  player.press("g")
  player.session.send_event(:paste("♞"))
  player.press("漢\r ")
  expect player.canvas() == "♞"
}

// The backgrounds of the two brackets that mark a swatch, if they're on the screen.
fn marked_swatch(screen: tui.Frame) -> (Color, Color)? {
  for row in screens.spots(screen) {
    for x in 1..row.size {
      if row[x - 1].glyph == '[' and row[x].glyph == ']' {
        return (row[x - 1].cell().background, row[x].cell().background)
      }
    }
  }

  none
}

test "the far end of a chart is in view on a narrow terminal" {
  var player = Player(1, 1)
  player.session.resize((each(60, 40), 24))
  expect marked_swatch(player.press("c{down}{left}")) == (some(51), some(51))
  expect player.press("{esc}g{left}").text().contains("[▞]")
}

test "from 40 columns up, a chart's choice is marked in view, and is what it is on any screen" (
  columns: WideEnough,
  rows: TallEnough,
  seed: u64,
) {
  var player = Player(1, 1), roomy = Player(1, 1), rng = random.new(seed)
  player.session.resize((columns, rows))
  arrows = [left, right, up, down]
  for chart in ["g", "c", "C"] {
    for step in 0..12 {
      typed = if step == 0 {
        Text(chart)
      } else {
        Text(arrows[rng.below(4)].repeat(1 + rng.below(9)))
      }

      screen = player.press(typed)
      roomy.press(typed)
      expect player.app.dialog == roomy.app.dialog
      some(:ink(cell_part, draft)) = player.app.dialog else panic("the chart has closed")
      match cell_part {
        :character => expect screen.text().contains("[{draft.glyph}]")
        :foreground => expect marked_swatch(screen) == (draft.foreground, draft.foreground)
        :background => expect marked_swatch(screen) == (draft.background, draft.background)
      }
    }

    player.press("\r")
    roomy.press("\r")
  }
}
