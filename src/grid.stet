// A rectangle of cells. Layers, stamps and floating selections are all grids.
import ./cell { Cell, blank }
import ./geometry { Area, Length, Point }

// Copies share their rows, so a version that's kept for undo costs only the rows that changed.
pub data Grid { width: Length, height: Length, rows: List<Frozen<List<Cell>>> }
  where rows.size == height and rows.all(row => row.value.size == width)

pub fn Grid.new(width: Length, height: Length) -> Grid {
  Grid { width, height, rows: List.filled_by(height, _ => Frozen.of(List.filled(width, blank))) }
}

pub inline fn Grid.filled_by(width: Length, height: Length, cell_at: fn(Point) -> Cell) -> Grid {
  rows = List.filled_by(height, y => Frozen.of(List.filled_by(width, x => cell_at(Point(x, y)))))
  Grid { width, height, rows }
}

pub fn Grid.has(self, point: Point) -> Bool { 0 <= point.x < @width and 0 <= point.y < @height }

// Everything beyond the edges is blank.
pub fn Grid.at(self, point: Point) -> Cell {
  if @has(point) { @rows[point.y].value[point.x] } else { blank }
}

// The cell that this grid has over a point, when its top left cell is at `corner`.
pub spec fn Grid.placed_at(self, corner: Point, point: Point) -> Cell {
  (x, y) = (point.x - corner.x, point.y - corner.y)
  if 0 <= x < @width and 0 <= y < @height { @rows[y].value[x] } else { blank }
}

// Paint that falls beyond the edges is cut off.
pub fn Grid.set(edit self, point: Point, cell: Cell) {
  claim @width == old @width and @height == old @height
  claim every other: Point {
    @at(other) == if other == point and @has(point) { cell } else { (old self).at(other) }
  }

  if @has(point) and @at(point) != cell { @rows[point.y].edit_value(row => row[point.x] = cell) }
}

// Returns a copy of an area, which may reach beyond the edges.
pub fn Grid.crop(self, area: Area) -> Grid {
  Grid.filled_by(area.width, area.height, point => @at(area.corner.plus(point)))
}

pub fn Grid.clear(edit self, area: Area) {
  claim @width == old @width and @height == old @height

  claim every point: Point {
    @at(point) == if area.covers(point) { blank } else { (old self).at(point) }
  }

  points = area.points()
  for done, point in points {
    invariant every other: Point {
      @at(other) == if points[..done].has(other) { blank } else { (old self).at(other) }
    }

    @set(point, blank)
  }
}

// Lays `top` on this grid, with its top left cell at `corner`.
pub fn Grid.overlay(edit self, top: Grid, corner: Point) {
  claim @width == old @width and @height == old @height

  claim every point: Point {
    if @has(point) {
      @at(point) == top.placed_at(corner, point).over((old self).at(point))
    }
  }

  for y, row in top.rows {
    for x, cell in row.value {
      // The cells before this one have been laid down, and the rest are as they were.
      invariant every point: Point {
        if @has(point) {
          @at(point)
            == if point.y - corner.y < y or (point.y - corner.y == y and point.x - corner.x < x) {
              top.placed_at(corner, point).over((old self).at(point))
            } else {
              (old self).at(point)
            }
        }
      }

      point = corner.plus(Point(x, y))
      @set(point, cell.over(@at(point)))
    }
  }
}

// Naming a point in this has the prover apply what it knows of every point to that one.
spec fn Grid.agrees_at(self, other: Grid, point: Point) -> Bool {
  opaque
  @at(point) == other.at(point)
}

pub proof fn same_cells_are_equal(a: Grid, b: Grid) {
  require a.width == b.width and a.height == b.height
  require every point: Point { a.at(point) == b.at(point) }
  claim a == b

  prove every y in 0..a.height {
    every x in 0..a.width { a.rows[y].value[x] == b.rows[y].value[x] }
  } by {
    prove a.agrees_at(b, Point { x, y })
  }
}

pub proof fn crop_copies_its_area(grid: Grid, area: Area) {
  spec picture = grid.crop(area)
  spec is_empty = every point: Point { not area.covers(point) or grid.at(point) == blank }
  claim every point: Point {
    if area.covers(point) { picture.placed_at(area.corner, point) == grid.at(point) }
  }

  claim if is_empty { picture == Grid(area.width, area.height) }

  if is_empty {
    prove every point: Point { not picture.has(point) or picture.at(point) == blank } by {
      prove if picture.has(point) { area.covers(area.corner.plus(point)) }
    }

    same_cells_are_equal(picture, Grid(area.width, area.height))
  }
}
