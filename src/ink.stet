// What the pen lays down.
import ./cell { Cell, Color, Glyph, blank }
import ./geometry { Point }
import ./grid { Grid }

// Which parts of a cell the ink changes.
pub table Effect | label: Str {
  everything     | "all"
  colors         | "colors"
  character      | "character"
  erase          | "erase"
}

pub data Ink {
  glyph: Glyph = '█',
  foreground: Color = none,
  background: Color = none,
  effect: Effect = :everything,
}

// Returns what a cell becomes under this ink.
pub fn Ink.on(self, cell: Cell) -> Cell {
  match @effect {
    :everything => Cell(@glyph, @foreground, @background)
    :colors => Cell(cell.glyph, @foreground, @background)
    :character => Cell(@glyph, cell.foreground, cell.background)
    :erase => blank
  }
}

pub fn Ink.paint(self, edit grid: Grid, points: [Point]) {
  claim grid.width == old grid.width and grid.height == old grid.height
  claim is_painted(old grid, grid, self, points)

  paint_each(edit grid, points, _ => self)
}

// Paints each point with an ink of its own.
pub inline fn paint_each(edit grid: Grid, points: [Point], ink_at: pure fn(Point) -> Ink) {
  for done, point in points {
    // A point may be listed twice, which is harmless, since a second coat changes nothing.
    invariant every other: Point {
      before = (old grid).at(other)
      is_done = points[..done].has(other) and grid.has(other)
      grid.at(other) == if is_done { ink_at(other).on(before) } else { before }
    }

    grid.set(point, ink_at(point).on(grid.at(point)))
  }
}

// Whether `after` has the ink on just these points, and is otherwise the same as `before`.
pub spec fn is_painted(before: Grid, after: Grid, ink: Ink, points: [Point]) -> Bool {
  every point: Point {
    after.at(point)
      == if points.has(point) and before.has(point) {
        ink.on(before.at(point))
      } else {
        before.at(point)
      }
  }
}

test "each effect changes its own parts of a cell" {
  cell = Cell('a', 1, 2)
  ink = Ink { glyph: '#', foreground: 3, background: 4 }
  expect ink.on(cell) == Cell('#', 3, 4)
  expect Ink { ..ink, effect: :colors }.on(cell) == Cell('a', 3, 4)
  expect Ink { ..ink, effect: :character }.on(cell) == Cell('#', 1, 2)
  expect Ink { ..ink, effect: :erase }.on(cell) == blank
}
