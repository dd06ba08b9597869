// Brushes, lines, ellipses and boxes.
part shapes_spec

import ./cell { Glyph }
import ./geometry { Area, Length, Point }
import ./grid { Grid }
import ./ink { Ink, paint_each }

// A brush is a solid ellipse around the pen. Cells are about twice as tall as they are wide, so a
// brush has to be wider than it's tall to look round.
pub table Brush | width: Length | height: Length {
  point         | 1             | 1
  dash          | 3             | 1
  round         | 5             | 3
  large         | 9             | 5
}

// Returns the cells that the brush covers when the pen is at `center`.
pub fn Brush.footprint(self, center: Point) -> List<Point> {
  claim every point in result {
    (point.x - center.x).abs() <= @width / 2 and (point.y - center.y).abs() <= @height / 2
  }

  area = Area {
    corner: center.minus(Point(@width / 2, @height / 2)),
    width: @width,
    height: @height,
  }

  area.points().filter(point => is_in_ellipse(area, point))
}

// Returns the area from which the brush can touch this one.
fn Brush.reach(self, area: Area) -> Area {
  Area {
    corner: area.corner.minus(Point(@width / 2, @height / 2)),
    width: area.width + @width - 1,
    height: area.height + @height - 1,
  }
}

pub table Shape | label: Str {
  line          | "Line"
  ellipse       | "Ellipse"
  solid_ellipse | "Solid ellipse"
  box           | "Box"
  solid_box     | "Solid box"
}

// Draws the shape between two ends, or two opposite corners. Lines and outlines are traced with the
// brush, apart from a box of line-drawing characters, which is one cell thick. To save time, it may
// leave out what's outside the window.
pub fn Shape.draw(
  self,
  edit grid: Grid,
  from: Point,
  to: Point,
  ink: Ink,
  brush: Brush,
  window: Area,
) {
  claim grid.width == old grid.width and grid.height == old grid.height

  // What becomes of a cell doesn't depend on which window it's in.
  claim every point: Point {
    if window.covers(point) and grid.has(point) {
      before = (old grid).at(point)
      is_painted = @should_paint(from, to, ink, brush, point)
      grid.at(point) == if is_painted { @ink_at(from, to, ink, point).on(before) } else { before }
    }
  }

  cells = @cells_to_paint(from, to, ink, brush, window)
  paint_each(edit grid, cells, cell => @ink_at(from, to, ink, cell))
}

// Lists all of the shape's cells that are in the window, and some that are near it.
fn Shape.cells_to_paint(
  self,
  from: Point,
  to: Point,
  ink: Ink,
  brush: Brush,
  window: Area,
) -> List<Point> {
  claim every point: Point {
    if window.covers(point) {
      result.has(point) == @should_paint(from, to, ink, brush, point)
    }
  }

  skeleton = @skeleton(from, to, brush.reach(window))
  if @is_solid() or @border(ink) is not none { return skeleton }
  skeleton.flat_map(center => brush.footprint(center))
}

fn Shape.is_solid(self) -> Bool { self is :solid_ellipse | :solid_box }

// Lists the shape's cells in an area, before any brush thickens them.
fn Shape.skeleton(self, from: Point, to: Point, within: Area) -> List<Point> {
  claim every point: Point {
    result.has(point) == (within.covers(point) and @is_on_skeleton(from, to, point))
  }

  if self is :line { return line(from, to).filter(point => within.has(point)) }
  area = Area.between(from, to)
  (area.overlap(within) else return []).points().filter(point => @is_on_box_or_ellipse(area, point))
}

// Whether a cell is on the box or the ellipse that fits an area.
fn Shape.is_on_box_or_ellipse(self, area: Area, point: Point) -> Bool {
  is_round = self is :ellipse | :solid_ellipse
  if not is_inside(area, is_round, point) { return false }
  @is_solid() or sides.any(side => not is_inside(area, is_round, point.plus(side)))
}

// An outline has the cells of a solid shape that share a side with a cell outside it.
const sides: [Point; 4] = [Point(-1, 0), Point(1, 0), Point(0, -1), Point(0, 1)]

fn is_inside(area: Area, is_round: Bool, point: Point) -> Bool {
  if is_round { is_in_ellipse(area, point) } else { area.has(point) }
}

// Takes one step at a time along the longer axis, to the cell that's nearest the true line.
fn line(from: Point, to: Point) -> List<Point> {
  span = to.minus(from)
  steps = max(span.x.abs(), span.y.abs())
  if steps == 0 { return [from] }
  List.filled_by(steps + 1, step => {
    from.plus(Point(divide_rounded(span.x * step, steps), divide_rounded(span.y * step, steps)))
  })
}

fn divide_rounded(amount: Int, divisor: Length) -> Int {
  (2 * amount + divisor).floor_div(2 * divisor)
}

// Whether a cell's center is in the ellipse that fits the area.
fn is_in_ellipse(area: Area, point: Point) -> Bool {
  if not area.has(point) { return false }
  offset = point.minus(area.corner)
  x = i128(half_cells_from_middle(offset.x, area.width)) * area.height
  y = i128(half_cells_from_middle(offset.y, area.height)) * area.width
  radius = i128(area.width) * area.height
  x * x + y * y <= radius * radius
}

// Both middle cells of an even length count as the very middle. Otherwise a flat ellipse would fall
// short of its ends.
fn half_cells_from_middle(offset: Int, length: Length) -> Int {
  distance = (2 * offset + 1 - length).abs()
  if distance == 1 { 0 } else { distance }
}

// A family of line-drawing characters. Each pair of corners is the left one and then the right.
data Border { across: Glyph, down: Glyph, top: [Glyph; 2], bottom: [Glyph; 2] }

const borders: List<Border> = [
  Border { across: '─', down: '│', top: ['┌', '┐'], bottom: ['└', '┘'] },
  Border { across: '─', down: '│', top: ['╭', '╮'], bottom: ['╰', '╯'] },
  Border { across: '━', down: '┃', top: ['┏', '┓'], bottom: ['┗', '┛'] },
  Border { across: '═', down: '║', top: ['╔', '╗'], bottom: ['╚', '╝'] },
]

fn Shape.border(self, ink: Ink) -> Border? {
  if self is :box { borders.first_where(each => each.has(ink.glyph)) } else { none }
}

fn Shape.ink_at(self, from: Point, to: Point, ink: Ink, point: Point) -> Ink {
  border = @border(ink) else return ink
  Ink { ..ink, glyph: border.glyph_at(from, to, point) }
}

fn Border.has(self, glyph: Glyph) -> Bool {
  glyph == @across or glyph == @down or @top.has(glyph) or @bottom.has(glyph)
}

fn Border.glyph_at(self, from: Point, to: Point, point: Point) -> Glyph {
  (left, top) = (min(from.x, to.x), min(from.y, to.y))
  if from.y == to.y or left < point.x < max(from.x, to.x) { return @across }
  if from.x == to.x or top < point.y < max(from.y, to.y) { return @down }
  corners = if point.y == top { @top } else { @bottom }
  corners[if point.x == left { 0 } else { 1 }]
}
