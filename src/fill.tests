import ./geometry { Area }
import ./ink { Ink }
import ./helpers/pictures { Sample, picture, sketch }

fn filled(take grid: Grid, start: Point, respects: Respects = Respects {}) -> Text {
  points = region(grid, start, respects)
  Ink { glyph: 'o' }.paint(edit grid, points)
  sketch(grid)
}

test "a fill doesn't slip between cells that touch at a corner" {
  expect filled(picture(".#..|#..#|.##."), Point(1, 1)) == ".#oo|#oo#|.##."
}

test "a fill goes around a bend" {
  expect filled(picture(".#.#.|.#.#.|...#."), Point(0, 0)) == "o#o#.|o#o#.|ooo#."
}

test "only the chosen respects stop a fill" {
  cells = [Cell('a', 1, 2), Cell('b', 1, 2), Cell('a', 3, 2), Cell('a', 1, 4), Cell('a', 1, 2)]
  grid = Grid.filled_by(5, 1, point => cells[point.x])
  start = Point(0, 0)
  expect filled(grid, start) == "obaaa"
  expect filled(grid, start, Respects { character: false }) == "ooaaa"
  expect filled(grid, start, Respects { character: false, foreground: false }) == "oooaa"
  expect filled(grid, start, Respects { character: false, foreground: false, background: false })
    == "ooooo"
}

test "a fill finds what repeated sweeps of the grid find" (
  sample: Sample,
  respects: Respects,
  pick: u8,
) {
  grid = sample.grid()
  everywhere = Area { corner: Point(0, 0), width: grid.width, height: grid.height }.points()
  start = everywhere[Int(pick) % everywhere.size]
  matching = everywhere.filter(point => {
    (a, b) = (grid.at(point), grid.at(start))
    (a.glyph == b.glyph or not respects.character)
      and (a.foreground == b.foreground or not respects.foreground)
      and (a.background == b.background or not respects.background)
  })

  var reached = Set.of([start])
  for _ in matching {
    for point in matching {
      if reached.any(other => (other.x - point.x).abs() + (other.y - point.y).abs() == 1) {
        reached.add(point)
      }
    }
  }

  expect Set.of(region(grid, start, respects)) == reached
}
