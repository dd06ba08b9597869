// Helpers that read the characters and the styles on a screen, which its text alone doesn't show.
import extra/tui { Frame, Style }
import ../cell { Cell, Color }
import ../geometry { Area }
import ../grid { Grid }

// What one cell of the screen shows.
pub data Spot { glyph: Char = ' ', style: Style = Style {} }

pub fn spots(frame: Frame) -> List<List<Spot>> {
  frame.runs().map(runs => {
    var row = runs.flat_map(run => run.text.chars.map(glyph => Spot { glyph, style: run.style }))
    row.grow_to(frame.columns, Spot {})
    row
  })
}

pub fn color_index(color: tui.Color) -> Color {
  if color is :usual { return none }
  if color is :numbered(index) { return index }
  named: [tui.Color; 8] = [:black, :red, :green, :yellow, :blue, :magenta, :cyan, :white]
  u8(named.find(color) else panic("the color isn't indexed"))
}

pub fn Spot.cell(self) -> Cell {
  Cell(@glyph, color_index(@style.color), color_index(@style.background))
}

// Prints the text in the library's terminal emulator, and returns what's on its screen.
pub fn printed(text: Str, columns: Int = 8, rows: Int = 8) -> Grid {
  var pane = tui.Pane.new(columns, rows, 0)
  _ = pane.push(text.replace("\n", "\r\n"))
  screen = spots(pane.frame(0))
  Grid.filled_by(columns, rows, point => screen[point.y][point.x].cell())
}

// Sketches an area's backgrounds, in rows that are separated by "|". A cell is "#" if it's in
// reverse video, and otherwise "r" if it's red, "." if it has no background and "?" for any other.
pub fn backgrounds(frame: Frame, area: Area) -> Text {
  spots(frame)[area.corner.y..][..area.height]
    .map(row => row[area.corner.x..][..area.width].map(background_letter).join(""))
    .join("|")
}

fn background_letter(spot: Spot) -> Text {
  if spot.style.reverse { return "#" }
  match color_index(spot.style.background) {
    none => "."
    some(1) => "r"
    else => "?"
  }
}

pub type Rgb = [Int; 3]

// A terminal's usual colors, which a program doesn't know.
pub table Theme | text: Rgb       | ground: Rgb {
  dark          | [255, 255, 255] | [0, 0, 0]
  soft_dark     | [192, 192, 192] | [40, 44, 52]
  light         | [0, 0, 0]       | [255, 255, 255]
  soft_light    | [60, 56, 54]    | [251, 241, 199]
}

// The 256 indexed colors, as xterm shows them.
pub const xterm_colors: List<Rgb> = list_xterm_colors()

fn list_xterm_colors() -> List<Rgb> {
  var all: List<Rgb> = [[0, 0, 0], [205, 0, 0], [0, 205, 0], [205, 205, 0]]
  all += [[0, 0, 238], [205, 0, 205], [0, 205, 205], [229, 229, 229]]
  all += [[127, 127, 127], [255, 0, 0], [0, 255, 0], [255, 255, 0]]
  all += [[92, 92, 255], [255, 0, 255], [0, 255, 255], [255, 255, 255]]
  levels = [0, 95, 135, 175, 215, 255]
  for red in levels {
    for green in levels {
      for blue in levels { all.push([red, green, blue]) }
    }
  }

  for gray in 8..=238 by 10 { all.push([gray, gray, gray]) }
  all
}

// How many quarters of its cell a character covers.
table quarters(glyph: Char) -> Int {
  ' '  => 0
  '▒'  => 2
  '▓'  => 3
  '█'  => 4
  else => 1
}

// The colors of a spot's four quarters, with those that its character covers first.
fn Spot.look(self, theme: Theme) -> List<Rgb> {
  text = color_index(@style.color).map(index => xterm_colors[index]) else theme.text
  ground = color_index(@style.background).map(index => xterm_colors[index]) else theme.ground
  List.filled_by(4, i => if (i < quarters(@glyph)) != @style.reverse { text } else { ground })
}

// Whether two spots have about the same colors in the same amounts.
pub fn Spot.looks_like(self, other: Spot, theme: Theme) -> Bool {
  (mine, theirs) = (@look(theme), other.look(theme))
  are_close(mine, theirs) or are_close(mine, theirs.reversed())
}

fn are_close(a: [Rgb], b: [Rgb]) -> Bool {
  for i, color in a {
    for channel, level in color {
      if (level - b[i][channel]).abs() > 32 { return false }
    }
  }

  true
}
