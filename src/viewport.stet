// Showing part of something that may be larger than its room: the canvas, a stamp or a chart.
import extra/term_ui as ui
import extra/tui
import ./geometry { Point }

// Draws a picture with a run for each cell. One large ui.canvas won't do, since it joins neighbors
// that Unicode counts as one character, and then drops all but the first 16.
pub fn draw_cells(columns: Size, rows: Size, cursor: Point? = none, run_at: fn(Point) -> tui.Run) {
  for y in 0..rows {
    runs = List.filled_by(columns, x => run_at(Point(x, y)))
    if cursor is some(at) and at.y == y and 0 <= at.x < columns {
      row_with_cursor(runs, at.x)
    } else {
      ui.styled_text(runs, wraps: false)
    }
  }
}

// Only a canvas can place the cursor, so its cell gets one to itself.
fn row_with_cursor(runs: [tui.Run], column: Size) {
  ui.row(() => {
    ui.styled_text(copy runs[..column], wraps: false, width: :fixed(column))
    ui.canvas(width: :fixed(1), height: :fixed(1), (edit frame) => {
      frame.put(0, 0, runs[column].text, runs[column].style)
      frame.cursor = (0, 0)
    })

    ui.styled_text(copy runs[column + 1..], wraps: false, width: :fill)
  })
}

// Scrolls along one axis by as little as will show the target and waste no room.
pub fn scroll_to_show(scroll: Int, target: Int, shown: Size, total: Size) -> Int {
  claim if 0 <= target < total and shown > 0 { 0 <= result <= target < result + shown }

  max(min(scroll, target), target - shown + 1).clamp(0, max(total - shown, 0))
}
