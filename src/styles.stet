// How cells and colors are shown on the screen.
import extra/tui { Style }
import ./cell { Cell, Color }

pub const muted = Style { dim: true }
pub const accent = Style { color: :cyan, bold: true }
pub const chosen = Style { reverse: true }
pub const warning = Style { color: :yellow, bold: true }

pub fn screen_color(color: Color) -> tui.Color {
  if color is some(index) { :numbered(index) } else { :usual }
}

pub fn of_cell(cell: Cell) -> Style {
  Style { color: screen_color(cell.foreground), background: screen_color(cell.background) }
}

pub fn cell_run(cell: Cell) -> tui.Run { tui.Run { text: "{cell.glyph}", style: of_cell(cell) } }
