// The flood fill.
import ./cell { Cell }
import ./geometry { Point }
import ./grid { Grid }

// The respects in which a cell has to match the starting cell.
pub data Respects { character: Bool = true, foreground: Bool = true, background: Bool = true }

fn Respects.are_alike(self, a: Cell, b: Cell) -> Bool {
  if @character and a.glyph != b.glyph { return false }
  if @foreground and a.foreground != b.foreground { return false }
  not @background or a.background == b.background
}

spec fn share_a_side(a: Point, b: Point) -> Bool { (a.x - b.x).abs() + (a.y - b.y).abs() == 1 }

spec fn matches_start(grid: Grid, start: Point, respects: Respects, point: Point) -> Bool {
  grid.has(point)
    and (not respects.character or grid.at(point).glyph == grid.at(start).glyph)
    and (not respects.foreground or grid.at(point).foreground == grid.at(start).foreground)
    and (not respects.background or grid.at(point).background == grid.at(start).background)
}

// Each point shares a side with an earlier one, so a path through them leads back to the first.
spec fn is_connected(points: [Point]) -> Bool {
  every i in 1..points.size {
    any j in 0..i { share_a_side(points[j], points[i]) }
  }
}

// Returns the cells that a fill from `start` paints. They're all found before any is painted, so
// the ink can't change where the fill goes.
pub fn region(grid: Grid, start: Point, respects: Respects) -> List<Point> {
  require grid.has(start)

  // It spreads only through connected cells that match.
  claim result.first() == start and is_connected(result)
  claim every point in result { matches_start(grid, start, respects, point) }

  // It never stops short of one.
  claim every point in result {
    every next: Point {
      if share_a_side(point, next) and matches_start(grid, start, respects, next) {
        result.has(next)
      }
    }
  }

  wanted = grid.at(start)
  var found: List<Point> = [start], seen = Set.of([start]), done = 0
  while done < found.size {
    invariant 0 <= done <= found.size and found.first() == start and is_connected(found)
    invariant every point: Point { seen.has(point) == found.has(point) }
    invariant every point in found { matches_start(grid, start, respects, point) }
    invariant every i in 0..done {
      every next: Point {
        if share_a_side(found[i], next) and matches_start(grid, start, respects, next) {
          seen.has(next)
        }
      }
    }

    Point { x, y } = found[done]
    for next in [Point(x - 1, y), Point(x + 1, y), Point(x, y - 1), Point(x, y + 1)] {
      if grid.has(next) and respects.are_alike(grid.at(next), wanted) and not seen.has(next) {
        seen.add(next)
        found.push(next)
      }
    }

    done += 1
  }

  found
}
