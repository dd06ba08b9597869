// Helpers that compare what the view shows with what the export prints.
import extra/term_ui as ui
import extra/tui
import ../app { App }
import ../artwork { Artwork }
import ../export
import ../geometry { Area, Point }
import ../grid { Grid }
import ./player { Player, rows_of_bars }
import ./screens

// A player whose screen is sent to a terminal emulator, as the changes since the key before.
pub type Viewer { pub player: Player, display: tui.Display, pub terminal: tui.Pane }

pub fn Viewer.new(take artwork: Artwork, columns: Int, rows: Int) -> Viewer {
  Viewer {
    player: Player { app: App("art", artwork), session: ui.Session.new((columns, rows)) },
    display: tui.Display.new(tui.Modes {}),
    terminal: tui.Pane.new(columns, rows, 0),
  }
}

pub fn Viewer.press(edit self, typed: Str) {
  _ = @terminal.push(@display.draw(@player.press(typed)).bytes)
}

pub fn as_exported(picture: Grid) -> Grid {
  screens.printed(export.colored_text(picture), picture.width, picture.height + 1)
}

// Compares the canvas on the terminal with what the export would print, if whatever is being placed
// were confirmed now.
pub fn Viewer.expect_export(self) {
  app = @player.app
  var confirmed = copy app.studio
  confirmed.apply(:confirm) catch :hidden_layer {}
  picture = confirmed.workspace.artwork.flattened()
  printed = as_exported(picture)
  spots = screens.spots(@terminal.frame(0))
  pen = confirmed.workspace.pen.minus(app.scroll)
  expect @terminal.frame(0).cursor == (pen.x, pen.y + 1)
  room = Area { corner: Point(0, 0), width: spots[0].size, height: spots.size - rows_of_bars }
  for place in room.points() {
    (point, spot) = (place.plus(app.scroll), spots[place.y + 1][place.x])
    if not picture.has(point) { continue }
    is_selected = app.studio.selection() is some(area) and area.has(point)
    expect spot.style.reverse == is_selected
    if not is_selected { expect spot.cell() == printed.at(point) }
  }
}

// Where the shelf shows the chosen stamp, on a terminal of 80 by 24.
pub const stamp_area = Area { corner: Point(22, 4), width: 8, height: 8 }
