import ./helpers/pictures { picture, sketch }

test "paint beyond an edge is cut off, and doesn't wrap to another row" {
  var grid = Grid(2, 2)
  for point in [Point(1, 0), Point(2, 0), Point(-1, 1), Point(0, 2)] {
    grid.set(point, Cell('#', none, none))
  }

  expect sketch(grid) == ".#|.."
}

test "changing a copy leaves the original alone" {
  original = picture("ab|cd")
  var changed = copy original
  changed.clear(Area.between(Point(1, 0), Point(1, 1)))
  expect sketch(changed) == "a.|c." and sketch(original) == "ab|cd"
}

test "a crop is blank beyond the edges" {
  expect sketch(picture("ab|cd").crop(Area.between(Point(1, 0), Point(2, 2)))) == "b.|d.|.."
}

test "an overlay's blank cells let the grid show through" {
  var grid = picture("abc|def")
  grid.overlay(picture("111|2.2|.33"), Point(1, -1))
  expect sketch(grid) == "a2c|de3"
}
