// Which cells a shape should paint, for the claims in shapes.stet. It asks about one cell at a time
// and knows of no window, so it shows that leaving out what's beyond a window loses nothing. It
// does share the code's idea of a line, an ellipse and a brush, and those are only tested.
//
// That shared code can overflow if a point is far enough away, and a claim about every point needs
// an answer there too. So each call comes after a `returns _`, which is false if it would panic.
part of shapes

spec fn Shape.should_paint(
  self,
  from: Point,
  to: Point,
  ink: Ink,
  brush: Brush,
  point: Point,
) -> Bool {
  if @is_solid() or @border(ink) is not none { return @is_on_skeleton(from, to, point) }
  any center: Point {
    @is_on_skeleton(from, to, center) and brush.touches(center, point)
  }
}

spec fn Shape.is_on_skeleton(self, from: Point, to: Point, point: Point) -> Bool {
  if self is :line {
    return line(from, to) returns _ and line(from, to).has(point)
  }

  if not Area.between(from, to) returns _ { return false }
  area = Area.between(from, to)
  area.covers(point)
    and @is_on_box_or_ellipse(area, point) returns _
    and @is_on_box_or_ellipse(area, point)
}

spec fn Brush.touches(self, center: Point, point: Point) -> Bool {
  @footprint(center) returns _ and @footprint(center).has(point)
}
