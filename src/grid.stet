// A rectangle of cells. Layers, stamps and floating selections are all grids.
import ./cell { Cell, blank }
import ./geometry { Area, Length, Point }

// Copies share their rows, so a version that's kept for undo costs only the rows that changed.
pub data Grid { width: Length, height: Length, rows: List<Frozen<List<Cell>>> }
  where rows.size == height and rows.all(row => row.value.size == width)

pub fn Grid.new(width: Length, height: Length) -> Grid {
  Grid { width, height, rows: List.filled_by(height, _ => Frozen.of(List.filled(width, blank))) }
}

pub inline fn Grid.filled_by(width: Length, height: Length, cell_at: fn(Point) -> Cell) -> Grid {
  rows = List.filled_by(height, y => Frozen.of(List.filled_by(width, x => cell_at(Point(x, y)))))
  Grid { width, height, rows }
}

pub fn Grid.has(self, point: Point) -> Bool { 0 <= point.x < @width and 0 <= point.y < @height }

// Everything beyond the edges is blank.
pub fn Grid.at(self, point: Point) -> Cell {
  if @has(point) { @rows[point.y].value[point.x] } else { blank }
}

// Paint that falls beyond the edges is cut off.
pub fn Grid.set(edit self, point: Point, cell: Cell) {
  claim @width == old @width and @height == old @height
  claim every other: Point {
    @at(other) == if other == point and @has(point) { cell } else { (old self).at(other) }
  }

  if @has(point) and @at(point) != cell { @rows[point.y].edit_value(row => row[point.x] = cell) }
}

// Returns a copy of an area, which may reach beyond the edges.
pub fn Grid.crop(self, area: Area) -> Grid {
  Grid.filled_by(area.width, area.height, point => @at(area.corner.plus(point)))
}

pub fn Grid.clear(edit self, area: Area) {
  claim @width == old @width and @height == old @height

  for point in area.points() { @set(point, blank) }
}

// Lays `top` on this grid, with its top left cell at `corner`.
pub fn Grid.overlay(edit self, top: Grid, corner: Point) {
  claim @width == old @width and @height == old @height

  for y, row in top.rows {
    for x, cell in row.value {
      point = corner.plus(Point(x, y))
      @set(point, cell.over(@at(point)))
    }
  }
}
