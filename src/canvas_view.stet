// Draws the part of the canvas that fits on the screen.
import extra/term_ui as ui
import extra/tui
import ./cell { Cell }
import ./contrast
import ./geometry { Area, Point }
import ./styles
import ./workspace { Workspace }

// `scroll` is the canvas's cell at the top left of the screen. It follows the pen.
pub fn show(workspace: Workspace, selection: Area?, edit scroll: Point) {
  ui.canvas((edit frame) => {
    artwork = workspace.artwork
    pen = workspace.pen
    scroll = Point(
      following(scroll.x, pen.x, frame.columns, artwork.width),
      following(scroll.y, pen.y, frame.rows, artwork.height),
    )

    for row in 0..frame.rows {
      for column in 0..frame.columns {
        point = scroll.plus(Point(column, row))
        if point.x < artwork.width and point.y < artwork.height {
          cell = artwork.seen_at(point)
          is_selected = selection is some(area) and area.has(point)
          run = if is_selected { highlighted(cell) } else { styles.cell_run(cell) }
          frame.put(column, row, run.text, run.style)
        } else {
          frame.put(column, row, "·", styles.muted)
        }
      }
    }

    frame.cursor = (pen.x - scroll.x, pen.y - scroll.y)
  })
}

// Reverse video marks a cell only if its two colors differ. A full block would vanish in it, and a
// half shade would look the same, so each is shown as a lighter shade.
fn highlighted(cell: Cell) -> tui.Run {
  glyph = match cell.glyph {
    '█' => '▒'
    '▒' => '░'
    else => cell.glyph
  }

  color = styles.screen_color(contrast.distinct_foreground(cell.foreground, cell.background))
  tui.Run { text: "{glyph}", style: tui.Style { ..styles.of_cell(cell), color, reverse: true } }
}

// Scrolls along one axis by as little as will show the pen and waste no room.
pub fn following(scroll: Int, pen: Int, shown: Size, total: Size) -> Int {
  claim if 0 <= pen < total and shown > 0 { 0 <= result <= pen < result + shown }

  max(min(scroll, pen), pen - shown + 1).clamp(0, max(total - shown, 0))
}
