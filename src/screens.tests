// Helpers that read the characters and the styles on a screen, which its text alone doesn't show.
import extra/tui { Frame, Style }
import ./cell { Cell, Color }
import ./geometry { Area, Point }
import ./grid { Grid }

// What one cell of the screen shows.
pub data Spot { glyph: Char = ' ', style: Style = Style {} }

pub fn spots(frame: Frame) -> List<List<Spot>> {
  frame.runs().map(runs => {
    var row = runs.flat_map(run => run.text.chars.map(glyph => Spot { glyph, style: run.style }))
    row.grow_to(frame.columns, Spot {})
    row
  })
}

pub fn color_index(color: tui.Color) -> Color {
  if color is :usual { return none }
  if color is :numbered(index) { return index }
  named: [tui.Color; 8] = [:black, :red, :green, :yellow, :blue, :magenta, :cyan, :white]
  u8(named.find(color) else panic("the color isn't indexed"))
}

pub fn Spot.cell(self) -> Cell {
  Cell(@glyph, color_index(@style.color), color_index(@style.background))
}

// Prints the text in the library's terminal emulator, and returns what's on its screen.
pub fn printed(text: Str, columns: Int = 8, rows: Int = 8) -> Grid {
  var pane = tui.Pane.new(columns, rows, 0)
  _ = pane.push(text.replace("\n", "\r\n"))
  screen = spots(pane.frame(0))
  Grid.filled_by(columns, rows, point => screen[point.y][point.x].cell())
}

// Sketches an area's backgrounds, in rows that are separated by "|". A cell is "#" if it's in
// reverse video, and otherwise "r" if it's red, "." if it has no background and "?" for any other.
pub fn backgrounds(frame: Frame, area: Area) -> Text {
  spots(frame)[area.corner.y..][..area.height]
    .map(row => row[area.corner.x..][..area.width].map(background_letter).join(""))
    .join("|")
}

fn background_letter(spot: Spot) -> Text {
  if spot.style.reverse { return "#" }
  match color_index(spot.style.background) {
    none => "."
    some(1) => "r"
    else => "?"
  }
}
