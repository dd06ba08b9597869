import ./geometry { Point }
import ./helpers/pictures { Sample, picture }
import ./helpers/screens { printed }

fn grid_of(width: Int, cells: [Cell]) -> Grid {
  Grid.filled_by(width, cells.size / width, point => cells[point.y * width + point.x])
}

test "a picture with no colors is plain text, without its trailing blanks" {
  expect colored_text(picture("....|.a..|....|b.c.|....")) == "\n a\n\nb c\n"
  expect colored_text(Grid(3, 3)) == ""
}

test "a foreground is written once, across spaces and rows" {
  red = Cell('#', 1, none)
  expect colored_text(grid_of(3, [red, blank, red, blank, red, red])) == "\x1b[31m# #\n ##\x1b[0m\n"
}

test "only the color that changes is written, in its shortest form" {
  cells = [Cell('a', 9, 4), Cell('b', 9, 200), Cell('c', none, 200), Cell('d', 16, none)]
  expect colored_text(grid_of(4, cells))
    == "\x1b[91;44ma\x1b[48;5;200mb\x1b[39mc\x1b[38;5;16;49md\x1b[0m\n"
}

fn on_screen(grid: Grid) -> Grid { Grid.filled_by(8, 8, point => grid.at(point)) }

// Adds a space at the end of each row, to show a background that would bleed into the next, and a
// prompt at the end, to show the colors that the terminal is left with.
fn with_probes(text: Str) -> Text { text.replace("\n", " \n") + "$" }

test "every color prints as itself" {
  for index in 0..=255 {
    grid = grid_of(1, [Cell('#', u8(index), u8(255 - index))])
    expect printed(colored_text(grid)) == on_screen(grid)
  }
}

test "a terminal shows the picture, and no color leaks out of it" (sample: Sample) {
  text = colored_text(sample.grid())
  var expected = on_screen(sample.grid())
  expected.set(Point(0, text.count("\n")), Cell('$', none, none))
  expect printed(with_probes(text)) == expected
}

// Returns a copy of the text for each color code in it, with that code left out.
fn without_each_code(text: Str) -> List<Text> {
  var copies = List<Text>()
  for start, byte in text.bytes {
    if byte != '\x1b' { continue }
    (sequence, some(rest)) = text[start + 2..].cut('m') else panic("the sequence doesn't end")
    codes = sequence.replace(";5;", ":").split(';').map(code => code.replace(":", ";5;"))
    expect codes.size <= 2
    copies.push("{text[..start]}{rest}")
    if codes.size == 2 {
      for kept in codes { copies.push("{text[..start]}\x1b[{kept}m{rest}") }
    }
  }

  copies
}

test "leaving out any color code changes what a terminal shows" (sample: Sample) {
  text = with_probes(colored_text(sample.grid()))
  shown = printed(text)
  for shorter in without_each_code(text) { expect printed(shorter) != shown }
}
