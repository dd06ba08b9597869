// How cells and colors are shown on the screen.
import extra/tui { Style }
import ./cell { Cell, Color }
import ./ink { Ink }

pub const plain = Style {}
pub const muted = Style { dim: true }
pub const accent = Style { color: :cyan, bold: true }
pub const chosen = Style { reverse: true }
pub const warning = Style { color: :yellow, bold: true }

pub fn screen_color(color: Color) -> tui.Color {
  if color is some(index) { :numbered(index) } else { :usual }
}

pub fn of_cell(cell: Cell) -> Style {
  Style { color: screen_color(cell.foreground), background: screen_color(cell.background) }
}

pub fn cell_run(cell: Cell) -> tui.Run { tui.Run { text: "{cell.glyph}", style: of_cell(cell) } }

// A dab of the ink, and the numbers of its colors.
pub fn ink_sample(ink: Ink) -> List<tui.Run> {
  dab = cell_run(Cell(ink.glyph, ink.foreground, ink.background))
  [dab, dab, dab, tui.Run { text: " {color_name(ink.foreground)} on {color_name(ink.background)}" }]
}

fn color_name(color: Color) -> Text {
  if color is some(index) { "{index}" } else { "none" }
}
