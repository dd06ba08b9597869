// The ways in which the pen, or what it carries, can be moved.
import ./geometry { Area, Point }

pub table Direction | x: Int | y: Int {
  left              | -1     | 0
  right             | 1      | 0
  up                | 0      | -1
  down              | 0      | 1
}

pub type Stride = step | leap | to_edge

const leap = Point(8, 4)

// Returns how far a move goes, if no edge of the canvas stops it.
pub fn offset(direction: Direction, stride: Stride, canvas: Area) -> Point {
  reach = match stride {
    :step => Point(1, 1)
    :leap => leap
    :to_edge => Point(canvas.width, canvas.height)
  }

  Point(direction.x * reach.x, direction.y * reach.y)
}
