import ./cell { blank }
import ./fill { Respects }
import ./helpers/pictures { sketch }

type Extent = Int where 1 <= it <= 24

// Draws the shape from corner to corner of a new grid.
fn drawn(shape: Shape, width: Length, height: Length, glyph: Glyph = '#') -> Grid {
  var grid = Grid(width, height)
  (from, to) = (Point(0, 0), Point(width - 1, height - 1))
  shape.draw(edit grid, from, to, Ink { glyph }, :point, Area.between(from, to))
  grid
}

test "each shape looks right" {
  expect sketch(drawn(:line, 7, 3)) == "##.....|..###..|.....##"
  expect sketch(drawn(:ellipse, 9, 5)) == "..#####..|##.....##|#.......#|##.....##|..#####.."
  expect sketch(drawn(:solid_ellipse, 5, 3)) == ".###.|#####|.###."
  expect sketch(drawn(:box, 4, 3)) == "####|#..#|####"
  expect sketch(drawn(:solid_box, 3, 2)) == "###|###"
  expect sketch(drawn(each(Shape.all), 1, 1)) == "#"
}

test "a box of a line-drawing character gets that family's sides and corners" {
  expect sketch(drawn(:box, 4, 3, '║')) == "╔══╗|║..║|╚══╝"
  expect sketch(drawn(:box, 2, 2, '╯')) == "╭╮|╰╯"
  expect sketch(drawn(:box, 3, 1, '┌')) == "───"
  expect sketch(drawn(:box, 1, 2, '━')) == "┃|┃"
}

test "a line is as thick as the brush" {
  var grid = Grid(8, 4)
  whole = Area.between(Point(0, 0), Point(7, 3))
  Shape.line.draw(edit grid, Point(1, 1), Point(4, 1), Ink { glyph: '#' }, :round, whole)
  expect sketch(grid) == "######..|#######.|######..|........"
}

test "a line joins its ends with no gap" (x1: i8, y1: i8, x2: i8, y2: i8) {
  points = line(Point(x1, y1), Point(x2, y2))
  expect points.first() == Point(x1, y1) and points.last() == Point(x2, y2)
  for i in 1..points.size {
    step = points[i].minus(points[i - 1])
    expect max(step.x.abs(), step.y.abs()) == 1
  }
}

test "an ellipse is symmetric, and reaches every side of its area" (width: Extent, height: Extent) {
  rows = drawn(:ellipse, width, height).rows.map(row => row.value.map(cell => cell != blank))
  expect rows == rows.reversed() and rows.all(row => row == row.reversed())
  expect rows[0].has(true) and rows.any(row => row[0])
}

test "a fill can't leak out of an ellipse" (width: Extent, height: Extent) {
  solid = drawn(:solid_ellipse, width, height)
  reached = fill.region(drawn(:ellipse, width, height), Point(width / 2, height / 2), Respects {})
  expect reached.all(point => solid.at(point) != blank)
}
