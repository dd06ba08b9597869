// Helpers that make grids and works for tests, and show them as text.
import ../artwork { Artwork, Layer }
import ../cell { Cell, Color, Glyph, blank }
import ../geometry { Area, Point }
import ../grid { Grid }

// Reads rows that are separated by "|", in which "." is a blank cell.
pub fn picture(text: Str) -> Grid {
  rows = text.replace(".", " ").split('|').map(row => row.char_list())
  Grid.filled_by(rows[0].size, rows.size, point => Cell(rows[point.y][point.x], none, none))
}

// The reverse of `picture`. Colors are left out.
pub fn sketch(grid: Grid) -> Text {
  grid.rows.map(row => row.value.map(cell => "{cell.glyph}").join("")).join("|").replace(" ", ".")
}

// Makes a work with a layer for each grid, from the bottom up. The upper ones are cut or padded to
// the size of the first.
pub fn artwork_of(grids: [Grid], stamps: [Grid] = []) -> Artwork {
  canvas = Area { corner: Point(0, 0), width: grids[0].width, height: grids[0].height }
  layers =
    List.filled_by(grids.size, i => Layer { name: "Layer {i + 1}", grid: grids[i].crop(canvas) })
  Artwork { width: canvas.width, height: canvas.height, layers, stamps }
}

// Generated pictures use few characters and colors, so that neighbors often match.
pub table SampleGlyph | glyph: Glyph {
  space               | ' '
  slash               | '/'
  corner              | '╔'
}

pub table SampleColor | color: Color {
  usual               | none
  basic               | 1
  bright              | 12
  indexed             | 208
}

pub type SampleLength = Int where 1 <= it <= 6

pub data Sample {
  width: SampleLength,
  height: SampleLength,
  cells: List<(SampleGlyph, SampleColor, SampleColor)>,
}

// Repeats the sample's cells until they cover the grid.
pub fn Sample.grid(self) -> Grid {
  Grid.filled_by(@width, @height, point => {
    if @cells.is_empty() { return blank }
    (character, foreground, background) = @cells[(point.y * @width + point.x) % @cells.size]
    Cell(character.glyph, foreground.color, background.color)
  })
}
