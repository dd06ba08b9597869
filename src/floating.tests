import ./helpers/pictures { Sample, artwork_of }

type Coordinate = Int where -3 <= it <= 6

test "a drop changes only where the picture came from and where it holds something" (
  canvas: Sample,
  carried: Sample,
  x: Coordinate,
  y: Coordinate,
) {
  (before, picture, corner) = (canvas.grid(), carried.grid(), Point(x, y))
  area = Area { corner: Point(1, 1), width: picture.width, height: picture.height }
  var workspace = Workspace(artwork_of([before, before]))
  Floating { picture, corner, origin: Origin { layer: 1, area } }.drop_on(edit workspace)

  expect workspace.artwork.layers[0].grid == before
  for point in workspace.artwork.canvas().points() {
    left_behind = if area.has(point) { blank } else { before.at(point) }
    (dropped, found) = (picture.at(point.minus(corner)), workspace.grid().at(point))
    if dropped == blank {
      expect found == left_behind
    } else {
      expect found.glyph == dropped.glyph and found.foreground == dropped.foreground
      expect found.background == (dropped.background else left_behind.background)
    }
  }
}
