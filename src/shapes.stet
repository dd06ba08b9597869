// Brushes, lines, ellipses and boxes.
import ./cell { Glyph }
import ./geometry { Area, Length, Point }
import ./grid { Grid }
import ./ink { Ink }

// A brush is a solid ellipse around the pen. Cells are about twice as tall as they are wide, so a
// brush has to be wider than it's tall to look round.
pub table Brush | width: Length | height: Length {
  point         | 1             | 1
  dash          | 3             | 1
  round         | 5             | 3
  large         | 9             | 5
}

// Returns the cells that the brush covers when the pen is at `center`.
pub fn Brush.footprint(self, center: Point) -> List<Point> {
  area = Area {
    corner: center.minus(Point(@width / 2, @height / 2)),
    width: @width,
    height: @height,
  }

  area.points().filter(point => is_in_ellipse(area, point))
}

pub table Shape | label: Str {
  line          | "Line"
  ellipse       | "Ellipse"
  solid_ellipse | "Solid ellipse"
  box           | "Box"
  solid_box     | "Solid box"
}

// Draws the shape between two ends, or two opposite corners. Lines and outlines are traced with the
// brush, apart from a box of line-drawing characters, which is one cell thick.
pub fn Shape.draw(self, edit grid: Grid, from: Point, to: Point, ink: Ink, brush: Brush) {
  claim grid.width == old grid.width and grid.height == old grid.height

  area = Area.between(from, to)
  match self {
    :line => stroke(edit grid, line(from, to), ink, brush)
    :ellipse => stroke(edit grid, outline(area, point => is_in_ellipse(area, point)), ink, brush)
    :solid_ellipse =>
      ink.paint(edit grid, area.points().filter(point => is_in_ellipse(area, point)))
    :solid_box => ink.paint(edit grid, area.points())
    :box => {
      edge = outline(area, point => area.has(point))
      border = borders.first_where(each => each.has(ink.glyph))
        else return stroke(edit grid, edge, ink, brush)
      for point in edge {
        Ink { ..ink, glyph: border.glyph_at(area, point) }.paint(edit grid, [point])
      }
    }
  }
}

fn stroke(edit grid: Grid, path: [Point], ink: Ink, brush: Brush) {
  claim grid.width == old grid.width and grid.height == old grid.height

  for point in path { ink.paint(edit grid, brush.footprint(point)) }
}

// Takes one step at a time along the longer axis, to the cell that's nearest the true line.
fn line(from: Point, to: Point) -> List<Point> {
  span = to.minus(from)
  steps = max(span.x.abs(), span.y.abs())
  if steps == 0 { return [from] }
  List.filled_by(steps + 1, step => {
    from.plus(Point(divide_rounded(span.x * step, steps), divide_rounded(span.y * step, steps)))
  })
}

fn divide_rounded(amount: Int, divisor: Length) -> Int {
  (2 * amount + divisor).floor_div(2 * divisor)
}

// Whether a cell's center is in the ellipse that fits the area.
fn is_in_ellipse(area: Area, point: Point) -> Bool {
  if not area.has(point) { return false }
  offset = point.minus(area.corner)
  x = i128(half_cells_from_middle(offset.x, area.width)) * area.height
  y = i128(half_cells_from_middle(offset.y, area.height)) * area.width
  radius = i128(area.width) * area.height
  x * x + y * y <= radius * radius
}

// Both middle cells of an even length count as the very middle. Otherwise a flat ellipse would fall
// short of its ends.
fn half_cells_from_middle(offset: Int, length: Length) -> Int {
  distance = (2 * offset + 1 - length).abs()
  if distance == 1 { 0 } else { distance }
}

// Returns the cells of a solid shape that share a side with a cell outside it.
fn outline(area: Area, is_inside: fn(Point) -> Bool) -> List<Point> {
  sides = [Point(-1, 0), Point(1, 0), Point(0, -1), Point(0, 1)]
  area.points()
    .filter(point => is_inside(point) and sides.any(side => not is_inside(point.plus(side))))
}

// A family of line-drawing characters. Each pair of corners is the left one and then the right.
data Border { across: Glyph, down: Glyph, top: [Glyph; 2], bottom: [Glyph; 2] }

const borders: List<Border> = [
  Border { across: '─', down: '│', top: ['┌', '┐'], bottom: ['└', '┘'] },
  Border { across: '─', down: '│', top: ['╭', '╮'], bottom: ['╰', '╯'] },
  Border { across: '━', down: '┃', top: ['┏', '┓'], bottom: ['┗', '┛'] },
  Border { across: '═', down: '║', top: ['╔', '╗'], bottom: ['╚', '╝'] },
]

fn Border.has(self, glyph: Glyph) -> Bool {
  glyph == @across or glyph == @down or @top.has(glyph) or @bottom.has(glyph)
}

fn Border.glyph_at(self, area: Area, point: Point) -> Glyph {
  Point { x, y } = point.minus(area.corner)
  if area.height == 1 or 0 < x < area.width - 1 { return @across }
  if area.width == 1 or 0 < y < area.height - 1 { return @down }
  corners = if y == 0 { @top } else { @bottom }
  corners[if x == 0 { 0 } else { 1 }]
}
