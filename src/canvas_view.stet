// Draws the part of the canvas that fits on the screen.
import extra/term_ui as ui
import extra/tui
import ./cell { Cell }
import ./contrast
import ./geometry { Area, Point }
import ./studio { Outlook, Studio }
import ./styles
import ./viewport

// `scroll` is the canvas's cell at the top left of the screen. It follows the pen.
pub fn show(studio: Studio, edit scroll: Point) {
  ui.with_size((columns, rows) => {
    if columns == 0 or rows == 0 { return }
    Outlook { canvas, pen } = studio.outlook()
    scroll = Point(
      viewport.scroll_to_show(scroll.x, pen.x, columns, canvas.width),
      viewport.scroll_to_show(scroll.y, pen.y, rows, canvas.height),
    )

    preview = studio.preview(Area { corner: scroll, width: columns, height: rows })
    selection = studio.selection()
    viewport.draw_cells(columns, rows, cursor: pen.minus(scroll), place => {
      point = scroll.plus(place)
      cell = preview.seen_at(point) else return tui.Run { text: "·", style: styles.muted }
      is_selected = selection is some(area) and area.has(point)
      if is_selected { highlighted(cell) } else { styles.cell_run(cell) }
    })
  })
}

// Reverse video marks a cell only if its two colors differ. A full block would vanish in it, and a
// half shade would look the same, so each is shown as a lighter shade.
fn highlighted(cell: Cell) -> tui.Run {
  glyph = match cell.glyph {
    '█' => '▒'
    '▒' => '░'
    else => cell.glyph
  }

  color = styles.screen_color(contrast.distinct_foreground(cell.foreground, cell.background))
  tui.Run { text: "{glyph}", style: tui.Style { ..styles.of_cell(cell), color, reverse: true } }
}
