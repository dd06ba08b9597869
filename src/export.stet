// Writes a picture as text with color codes, for a terminal to print.
part export_proofs

import ./cell { Cell, Color, blank }
import ./grid { Grid }
import ./terminal_model { Mark, Role, Setting, Terminal, printing }

// The colors that a terminal is printing with.
data Colors { foreground: Color = none, background: Color = none }

// The numbers that a terminal's "select graphic rendition" sequence uses.
table Plane  | first_basic: Int | first_bright: Int | indexed: Int | usual: Int {
  foreground | 30               | 90                | 38           | 39
  background | 40               | 100               | 48           | 49
}

fn Plane.code(self, color: Color) -> Text {
  claim every byte in result.bytes { byte < 128 }

  index = Int(color else return "{@usual}")
  match index {
    0..=7 => "{@first_basic + index}"
    8..=15 => "{@first_bright + index - 8}"
    else => "{@indexed};5;{index}"
  }
}

// `colors` is what printing `text` leaves the terminal with.
type Writer { text: Text = "", colors: Colors = Colors {} }

// Whether a terminal is between characters, in these colors, and has shown every change of color.
spec fn is_settled(terminal: Terminal, colors: Colors) -> Bool {
  terminal.reading is :text
    and terminal.foreground == Setting { color: colors.foreground }
    and terminal.background == Setting { color: colors.background }
}

// Writes codes for just the colors that change.
fn Writer.switch_to(edit self, wanted: Colors) {
  spec start = printing(old @text)
  proved require is_settled(start, @colors)
  claim @colors == wanted
  claim printing(@text) == Terminal {
    ..start,
    foreground: Setting {
      color: wanted.foreground,
      is_unseen: wanted.foreground != old @colors.foreground,
    },
    background: Setting {
      color: wanted.background,
      is_unseen: wanted.background != old @colors.background,
    },
  }

  if wanted == @colors { return }
  var codes = List<Text>()
  if wanted == (Colors {}) {
    codes.push("0")
  } else {
    if wanted.foreground != @colors.foreground {
      codes.push(Plane.foreground.code(wanted.foreground))
    }

    if wanted.background != @colors.background {
      codes.push(Plane.background.code(wanted.background))
    }
  }

  proof prints_ascii(@text, "\x1b[{codes.join(";")}m")
  proof reads_sequences(start, wanted)
  @text.add("\x1b[{codes.join(";")}m")
  @colors = wanted
}

fn Writer.add_row(edit self, row: [Cell], is_last: Bool) {
  spec start = printing(old @text)
  proved require is_settled(start, @colors) and start.is_clean()
  claim printing(@text).is_clean()
  claim printing(@text).lines.size == start.lines.size + 1
    and printing(@text).lines[..start.lines.size] == start.lines
  claim printing(@text).lines.last() is some(line) and shows_row(line, row)
  claim if is_last {
    printing(@text).has_usual_colors()
  } else {
    is_settled(printing(@text), @colors)
  }

  end = row.find_last_where(cell => cell != blank).map(last => last + 1) else 0
  for x, cell in row[..end] {
    // Each change of color shows in the very next character, which is why none is spare.
    invariant is_settled(printing(@text), @colors)
    invariant printing(@text).lines == start.lines
      and not printing(@text).has_bled
      and not printing(@text).has_spare_code
    invariant printing(@text).line == row[..x].map(Mark.of)

    // A space looks the same in any foreground.
    foreground = if cell.glyph == ' ' { @colors.foreground } else { cell.foreground }
    @switch_to(Colors { foreground, background: cell.background })
    proof prints_one_more(@text, cell.glyph)
    @text.push_char(cell.glyph)
  }

  // The foreground can carry on to the next row. The background can't, since a terminal that
  // scrolls would fill the new row with it.
  @switch_to(Colors { foreground: if is_last { none } else { @colors.foreground } })
  proof prints_one_more(@text, '\n')
  @text.push('\n')
}

// Whether a line has a row's characters and colors, and stops at the last cell that isn't blank.
spec fn shows_row(line: [Mark], row: [Cell]) -> Bool {
  line.size <= row.size
    and line.last() != Mark {}
    and every x, cell in row { (line.get(x) else Mark {}) == Mark.of(cell) }
}

// Blank cells at the end of a row, and blank rows at the bottom, are left out.
pub fn colored_text(picture: Grid) -> Text {
  // A terminal shows the picture, and no more lines than it takes.
  claim printing(result).lines.size <= picture.height
  claim every y, row in picture.rows { shows_row(printing(result).lines.get(y) else [], row.value) }
  claim if printing(result).lines.last() is some(line) { not line.is_empty() }

  // No color code is spare, no color leaks, and the terminal is left as it was found.
  claim printing(result).is_clean() and printing(result).has_usual_colors()

  last_row =
    picture.rows.find_last_where(row => row.value.any(cell => cell != blank)) else return ""
  var writer = Writer {}
  for y in 0..last_row + 1 {
    invariant printing(writer.text).is_clean() and printing(writer.text).lines.size == y
    invariant if y <= last_row {
      is_settled(printing(writer.text), writer.colors)
    } else {
      printing(writer.text).has_usual_colors()
    }

    invariant every i, line in printing(writer.text).lines {
      shows_row(line, picture.rows[i].value)
    }

    writer.add_row(picture.rows[y].value, is_last: y == last_row)
  }

  writer.text
}
