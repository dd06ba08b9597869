// The charts from which a color or a character is chosen.
import extra/term_ui as ui
import extra/tui { Style }
import ./cell { Color, Glyph, is_typable }
import ./geometry { Point }
import ./keys
import ./styles

// The basic colors, the six slices of the color cube, and the grays.
const color_rows: List<List<Color>> = chart_of_colors()

fn chart_of_colors() -> List<List<Color>> {
  var rows: List<List<Color>> = [colors_from(0, 16)]
  rows[0].insert(0, none)
  for red in 0..6 { rows.push(colors_from(16 + 36 * red, 36)) }
  rows.push(colors_from(232, 24))
  rows
}

fn colors_from(first: Int, count: Size) -> List<Color> {
  List.filled_by(count, i => some(u8(first + i)))
}

const glyph_rows: List<List<Char>> = [
  "█▓▒░ ▀▄▌▐▔▁▏▕▘▝▖▗▛▜▙▟▚▞",
  "─│┌┐└┘├┤┬┴┼╭╮╰╯\u{2571}\u{2572}╳╴╶╵╷",
  "═║╔╗╚╝╠╣╦╩╬━┃┏┓┗┛┣┫┳┻╋",
  "◢◣◤◥▲▼◀▶■□▪◆◇●○◐◑•·°",
  "★☆♥♦♣♠♪♫☺☼←→↑↓«»≈≡∞§",
  `/\()[]{}<>|-_=+*#@%~^.`,
].map(row => row.char_list())

// Where a chart's marker starts: on what the ink has now, if the chart has that.
fn position_in<T: Equal>(rows: [List<T>], item: T) -> Point {
  for y, row in rows {
    if row.find(item) is some(x) { return Point(x, y) }
  }

  Point(0, 0)
}

// Moves the marker with the arrow keys. It wraps around, and the rows may differ in length.
fn steer<T>(rows: [List<T>], edit marker: Point) {
  ui.on_event(event => {
    :key(key, _) = event else return false
    direction = keys.arrow(key) else return false
    y = (marker.y + direction.y).floor_mod(rows.size)
    marker = Point((min(marker.x, rows[y].size - 1) + direction.x).floor_mod(rows[y].size), y)
    true
  })
}

// Shows the chart with `color` marked, and lets the arrow keys change it.
pub fn color_chart(edit color: Color) {
  var marker = position_in(color_rows, color)
  steer(color_rows, edit marker)
  color = color_rows[marker.y][marker.x]
  ui.canvas(height: :fixed(color_rows.size), (edit frame) => {
    for y, row in color_rows {
      for x, swatch in row {
        style = Style { background: styles.screen_color(swatch) }
        frame.put(2 * x, y, if swatch is none { "--" } else { "  " }, style)
        if swatch == color {
          // One bracket is black and one white, so the marker shows on any color.
          frame.put(2 * x, y, "[", Style { ..style, color: :numbered(16) })
          frame.put(2 * x + 1, y, "]", Style { ..style, color: :numbered(231) })
        }
      }
    }
  })
}

// Shows the chart with `glyph` marked. The arrow keys change it, and so does a typed or pasted
// character.
pub fn glyph_chart(edit glyph: Glyph) {
  start = position_in(glyph_rows, Char(glyph))
  var marker = copy start
  steer(glyph_rows, edit marker)
  if marker != start { glyph = glyph_rows[marker.y][marker.x] }
  ui.on_event(event => {
    typed = match event {
      :key(:char(character), :plain) => character
      :paste(text) => text.char_list().first() else return false
      else => return false
    }

    if is_typable(typed) { glyph = typed }
    true
  })

  ui.canvas(height: :fixed(2 * glyph_rows.size - 1), (edit frame) => {
    for y, row in glyph_rows {
      for x, choice in row {
        if choice == glyph { frame.put(3 * x, 2 * y, "[ ]", styles.accent) }
        frame.put(3 * x + 1, 2 * y, "{choice}", styles.plain)
      }
    }
  })
}

test "the charts have every color, and no choice twice" {
  colors = color_rows.flat_map(row => row)
  expect colors.size == 257 and Set.of(colors).size == 257
  glyphs = glyph_rows.flat_map(row => row)
  expect glyphs.all(is_typable) and Set.of(glyphs).size == glyphs.size
}
