// Writes a picture as text with color codes, for a terminal to print.
import ./cell { Color, blank }
import ./grid { Grid }

// The colors that a terminal is printing with.
data Colors { foreground: Color = none, background: Color = none }

// The numbers that a terminal's "select graphic rendition" sequence uses.
table Plane  | first_basic: Int | first_bright: Int | indexed: Int | usual: Int {
  foreground | 30               | 90                | 38           | 39
  background | 40               | 100               | 48           | 49
}

fn Plane.code(self, color: Color) -> Text {
  index = Int(color else return "{@usual}")
  match index {
    0..=7 => "{@first_basic + index}"
    8..=15 => "{@first_bright + index - 8}"
    else => "{@indexed};5;{index}"
  }
}

// `colors` is what printing `text` leaves the terminal with.
type Writer { text: Text = "", colors: Colors = Colors {} }

// Writes codes for just the colors that change.
fn Writer.switch_to(edit self, wanted: Colors) {
  if wanted == @colors { return }
  var codes = List<Text>()
  if wanted == (Colors {}) {
    codes.push("0")
  } else {
    if wanted.foreground != @colors.foreground {
      codes.push(Plane.foreground.code(wanted.foreground))
    }

    if wanted.background != @colors.background {
      codes.push(Plane.background.code(wanted.background))
    }
  }

  @text.add("\x1b[{codes.join(";")}m")
  @colors = wanted
}

// Blank cells at the end of a row, and blank rows at the bottom, are left out.
pub fn colored_text(picture: Grid) -> Text {
  last_row =
    picture.rows.find_last_where(row => row.value.any(cell => cell != blank)) else return ""
  var writer = Writer {}
  for y in 0..=last_row {
    row = picture.rows[y].value
    end = row.find_last_where(cell => cell != blank).map(last => last + 1) else 0
    for cell in row[..end] {
      // A space looks the same in any foreground.
      foreground = if cell.glyph == ' ' { writer.colors.foreground } else { cell.foreground }
      writer.switch_to(Colors { foreground, background: cell.background })
      writer.text.push_char(cell.glyph)
    }

    // The foreground can carry on to the next row. The background can't, since a terminal that
    // scrolls would fill the new row with it.
    writer.switch_to(Colors {
      foreground: if y == last_row { none } else { writer.colors.foreground },
    })

    writer.text.push('\n')
  }

  writer.text
}
