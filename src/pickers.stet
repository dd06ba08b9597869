// The charts from which a color or a character is chosen.
import extra/term_ui as ui
import extra/tui { Style }
import ./cell { Color, Glyph, is_typable }
import ./geometry { Point }
import ./keys
import ./styles
import ./viewport

// The basic colors, the six slices of the color cube, and the grays.
const color_rows: List<List<Color>> = chart_of_colors()

fn chart_of_colors() -> List<List<Color>> {
  var rows: List<List<Color>> = [colors_from(0, 16)]
  rows[0].insert(0, none)
  for red in 0..6 { rows.push(colors_from(16 + 36 * red, 36)) }
  rows.push(colors_from(232, 24))
  rows
}

fn colors_from(first: Int, count: Size) -> List<Color> {
  List.filled_by(count, i => some(u8(first + i)))
}

const glyph_rows: List<List<Char>> = [
  "█▓▒░ ▀▄▌▐▔▁▏▕▘▝▖▗▛▜▙▟▚▞",
  "─│┌┐└┘├┤┬┴┼╭╮╰╯\u{2571}\u{2572}╳╴╶╵╷",
  "═║╔╗╚╝╠╣╦╩╬━┃┏┓┗┛┣┫┳┻╋",
  "◢◣◤◥▲▼◀▶■□▪◆◇●○◐◑•·°",
  "★☆♥♦♣♠♪♫☺☼←→↑↓«»≈≡∞§",
  `/\()[]{}<>|-_=+*#@%~^.`,
].map(row => row.char_list())

// Where a chart's marker starts: on what the ink has now, if the chart has that.
fn position_in<T: Equal>(rows: [List<T>], item: T) -> Point {
  for y, row in rows {
    if row.find(item) is some(x) { return Point(x, y) }
  }

  Point(0, 0)
}

// Moves the marker with the arrow keys. It wraps around, and the rows may differ in length.
fn steer<T>(rows: [List<T>], edit marker: Point) {
  ui.on_event(event => {
    :key(key, _) = event else return false
    direction = keys.arrow(key) else return false
    y = (marker.y + direction.y).floor_mod(rows.size)
    marker = Point((min(marker.x, rows[y].size - 1) + direction.x).floor_mod(rows[y].size), y)
    true
  })
}

// The choice at the top left, when there's room for only so many across and down. The marker stays
// near the middle, so that what's on either side of it can be seen.
fn first_shown<T>(rows: [List<T>], marker: Point, across: Size, down: Size) -> Point {
  widest = rows.map(row => row.size).max() else panic("a chart has rows")
  Point(
    viewport.scroll_to_show(marker.x - across / 2, marker.x, across, widest),
    viewport.scroll_to_show(marker.y - down / 2, marker.y, down, rows.size),
  )
}

// Shows the chart with `color` marked, and lets the arrow keys change it.
pub fn color_chart(edit color: Color) {
  var marker = position_in(color_rows, color)
  steer(color_rows, edit marker)
  color = color_rows[marker.y][marker.x]
  ui.canvas(height: :at_most(color_rows.size), (edit frame) => {
    first = first_shown(color_rows, marker, frame.columns / 2, frame.rows)
    for y, row in color_rows {
      for x, swatch in row {
        (left, top) = (2 * (x - first.x), y - first.y)
        style = Style { background: styles.screen_color(swatch) }
        frame.put(left, top, if swatch is none { "--" } else { "  " }, style)
        if swatch == color {
          // One bracket is black and one white, so the marker shows on any color.
          frame.put(left, top, "[", Style { ..style, color: :numbered(16) })
          frame.put(left + 1, top, "]", Style { ..style, color: :numbered(231) })
        }
      }
    }
  })
}

// Shows the chart with `glyph` marked. The arrow keys change it, and so does a typed or pasted
// character.
pub fn glyph_chart(edit glyph: Glyph) {
  start = position_in(glyph_rows, Char(glyph))
  var marker = copy start
  steer(glyph_rows, edit marker)
  if marker != start { glyph = glyph_rows[marker.y][marker.x] }
  ui.on_event(event => {
    typed = match event {
      :key(:char(character), :plain) => character
      :paste(text) => text.char_list().first() else return false
      else => return false
    }

    if is_typable(typed) { glyph = typed }
    true
  })

  ui.canvas(height: :at_most(2 * glyph_rows.size - 1), (edit frame) => {
    first = first_shown(glyph_rows, marker, frame.columns / 3, frame.rows.ceil_div(2))
    for y, row in glyph_rows {
      for x, choice in row {
        (left, top) = (3 * (x - first.x), 2 * (y - first.y))
        if choice == glyph { frame.put(left, top, "[ ]", styles.accent) }
        frame.put(left + 1, top, "{choice}", styles.plain)
      }
    }
  })
}

test "the charts have every color, and no choice twice" {
  colors = color_rows.flat_map(row => row)
  expect colors.size == 257 and Set.of(colors).size == 257
  glyphs = glyph_rows.flat_map(row => row)
  expect glyphs.all(is_typable) and Set.of(glyphs).size == glyphs.size
}
