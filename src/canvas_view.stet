// Draws the part of the canvas that fits on the screen.
import extra/term_ui as ui
import extra/tui
import ./cell { Cell }
import ./contrast
import ./geometry { Area, Point }
import ./studio { Outlook, Studio }
import ./styles

// `scroll` is the canvas's cell at the top left of the screen. It follows the pen.
pub fn show(studio: Studio, edit scroll: Point) {
  ui.with_size((columns, rows) => {
    if columns == 0 or rows == 0 { return }
    Outlook { canvas, pen } = studio.outlook()
    scroll = Point(
      following(scroll.x, pen.x, columns, canvas.width),
      following(scroll.y, pen.y, rows, canvas.height),
    )

    preview = studio.preview(Area { corner: scroll, width: columns, height: rows })
    selection = studio.selection()
    cells(columns, rows, cursor: pen.minus(scroll), place => {
      point = scroll.plus(place)
      cell = preview.seen_at(point) else return tui.Run { text: "·", style: styles.muted }
      is_selected = selection is some(area) and area.has(point)
      if is_selected { highlighted(cell) } else { styles.cell_run(cell) }
    })
  })
}

// Draws a picture with a run for each cell. One large ui.canvas won't do, since it joins neighbors
// that Unicode counts as one character, and then drops all but the first 16.
pub fn cells(columns: Size, rows: Size, cursor: Point? = none, run_at: fn(Point) -> tui.Run) {
  for y in 0..rows {
    runs = List.filled_by(columns, x => run_at(Point(x, y)))
    if cursor is some(at) and at.y == y and 0 <= at.x < columns {
      row_with_cursor(runs, at.x)
    } else {
      ui.styled_text(runs, wraps: false)
    }
  }
}

// Only a canvas can place the cursor, so its cell gets one to itself.
fn row_with_cursor(runs: [tui.Run], column: Size) {
  ui.row(() => {
    ui.styled_text(copy runs[..column], wraps: false, width: :fixed(column))
    ui.canvas(width: :fixed(1), height: :fixed(1), (edit frame) => {
      frame.put(0, 0, runs[column].text, runs[column].style)
      frame.cursor = (0, 0)
    })

    ui.styled_text(copy runs[column + 1..], wraps: false, width: :fill)
  })
}

// Reverse video marks a cell only if its two colors differ. A full block would vanish in it, and a
// half shade would look the same, so each is shown as a lighter shade.
fn highlighted(cell: Cell) -> tui.Run {
  glyph = match cell.glyph {
    '█' => '▒'
    '▒' => '░'
    else => cell.glyph
  }

  color = styles.screen_color(contrast.distinct_foreground(cell.foreground, cell.background))
  tui.Run { text: "{glyph}", style: tui.Style { ..styles.of_cell(cell), color, reverse: true } }
}

// Scrolls along one axis by as little as will show the pen and waste no room.
pub fn following(scroll: Int, pen: Int, shown: Size, total: Size) -> Int {
  claim if 0 <= pen < total and shown > 0 { 0 <= result <= pen < result + shown }

  max(min(scroll, pen), pen - shown + 1).clamp(0, max(total - shown, 0))
}
