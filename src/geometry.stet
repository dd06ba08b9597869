// Places and areas on a canvas. (0, 0) is the top left cell, and y grows downward.

pub data Point { x: Int, y: Int }

pub fn Point.new(x: Int, y: Int) -> Point { Point { x, y } }

pub fn Point.plus(self, offset: Point) -> Point { Point(@x + offset.x, @y + offset.y) }

pub fn Point.minus(self, offset: Point) -> Point { Point(@x - offset.x, @y - offset.y) }

// A width or a height, in cells.
pub type Length = Int where 1 <= it <= Size.largest()

// `corner` is the top left cell.
pub data Area { corner: Point, width: Length, height: Length }

// Returns the smallest area that has both points.
pub fn Area.between(a: Point, b: Point) -> Area {
  Area {
    corner: Point(min(a.x, b.x), min(a.y, b.y)),
    width: (a.x - b.x).abs() + 1,
    height: (a.y - b.y).abs() + 1,
  }
}

pub spec fn Area.covers(self, point: Point) -> Bool {
  @corner.x <= point.x < @corner.x + @width and @corner.y <= point.y < @corner.y + @height
}

pub fn Area.has(self, point: Point) -> Bool {
  claim result == @covers(point)

  0 <= point.x - @corner.x < @width and 0 <= point.y - @corner.y < @height
}

// Returns the cells that both areas have, if there are any.
pub fn Area.overlap(self, other: Area) -> Area? {
  claim every point: Point {
    (result is some(both) and both.covers(point)) == (@covers(point) and other.covers(point))
  }

  corner = Point(max(@corner.x, other.corner.x), max(@corner.y, other.corner.y))
  width = min(@corner.x + @width, other.corner.x + other.width) - corner.x
  height = min(@corner.y + @height, other.corner.y + other.height) - corner.y
  if width > 0 and height > 0 { Area { corner, width, height } } else { none }
}

pub fn Area.center(self) -> Point { @corner.plus(Point(@width / 2, @height / 2)) }

// Lists the area's cells, row by row.
pub fn Area.points(self) -> List<Point> {
  claim every point: Point { result.has(point) == @covers(point) }

  var points = List<Point>()
  for y in 0..@height {
    for x in 0..@width { points.push(@corner.plus(Point(x, y))) }
  }

  points
}

test "an area includes both corners, in either order" {
  area = Area.between(Point(3, 1), Point(2, 2))
  expect area == Area.between(Point(2, 2), Point(3, 1))
  expect area.points() == [Point(2, 1), Point(3, 1), Point(2, 2), Point(3, 2)]
  expect area.has(Point(3, 2)) and not area.has(Point(4, 2)) and not area.has(Point(2, 0))
}
