import random
import ./cell { Color }
import ./export
import ./geometry { Point }
import ./helpers/pictures { Sample, picture }
import ./helpers/screens

fn exact(rows: Str) -> Imported { Imported { picture: picture(rows) } }

fn inexact(rows: Str, line: Int) -> Imported {
  Imported { picture: picture(rows), inexact_line: line }
}

test "a picture keeps the blanks before it, and ends at the last cell that holds something" {
  expect read("\n  a  \r\n\n b\n \n\n") == exact("...|..a|...|.b.")
  expect read("x" + each(" ", "\n", "\t", "\x1b[999C").repeat(2000)) == exact("x")
}

test "tabs and moves to the right leave blanks" {
  expect read("\ta\n1234567\tb\n12345678\tc")
    == exact("........a........|1234567.b........|12345678........c")
  expect read("a\x1b[{each("", "0", "1", "0".repeat(30) + "1")}Cb") == exact("a.b")
  expect read("a\x1b[10Cb") == exact("a..........b")
}

test "tabs, a title, a wide character, a mark and an unfinished sequence, all in one text" {
  expect read("a\tb\x1b[3Cc\r\n\x1b]0;title\x07\x1b[Kx漢e\u{301}z\x1b[3")
    == inexact("a.......b...c|x??ez........", line: 2)
}

test "a wide character and a flag become question marks" {
  expect read("?\na{each("漢", "😀", "\u{1f1eb}\u{1f1f7}")}b\n漢")
    == inexact("?...|a??b|??..", line: 2)
  expect read("\u{1f1eb}") == inexact("?", line: 1)
}

const skipped: List<Text> = [
  "\x00",
  "\x07",
  "\x08",
  "\r",
  "\x7f",
  "\u{9b}",
  "\u{301}",
  "\u{2028}",
  "\u{202e}",
  "\u{feff}",
  "\x1bc",
  "\x1b7",
  "\x1b(B",
  "\x1b#8",
  "\x1b[2J",
  "\x1b[3D",
  "\x1b[10;20H",
  "\x1b[?25l",
  "\x1b[1 q",
  "\x1b[?3C",
  "\x1b[1;2C",
  "\x1b[1:2C",
  "\x1b[>4;1m",
  "\x1b[1$m",
  "\x1b]0;two\nlines, 漢\x07",
  "\x1b]8;;link\x1b\\",
  "\x1b]0;title\u{9c}",
  "\x1b]0;title\x18",
  "\x1bPq\x07#0\x1b\\",
  "\x1bXa\x1b\\",
  "\x1b^a\x1b\\",
  "\x1b_Ga=T\x1b\\",
]

test "other control characters and sequences are skipped whole, even if the text ends in one" {
  for code in skipped {
    expect read("a\nb{code}c\n{code}") == inexact("a.|bc", line: 2)
    characters = code.char_list().map(character => "{character}")
    for end in 1..=characters.size {
      expect read("a{characters[..end].join("")}") == inexact("a", line: 1)
    }
  }
}

test "a sequence that's broken off doesn't swallow what broke it" {
  start = each("\r", "\x1b", "\x1b(", "\x1b[", "\x1b[3", "\x1b[?3")
  expect read("a{start}\r\nb") == inexact("a|b", line: 1)
  expect read("a{start}█") == inexact("a█", line: 1)
  expect read("a{start}\x1b[Cb") == inexact("a.b", line: 1)
}

test "a text with nothing to see is refused" {
  expect read(each("", "  \n \r\n", "\t\x1b[5C", "\x1b]0;title", "\u{301}")) fails :nothing_visible
}

test "a picture may have 1000 columns and 1000 rows, and no more" {
  expect read("x".repeat(1000)).picture.width == 1000
  expect read("x\n".repeat(1000)).picture.height == 1000
  expect read("\x1b[999Cx").picture.width == 1000
  expect read(each("x".repeat(1001), "x".repeat(999) + "漢", "\x1b[1000Cx")) fails :too_wide
  expect read("a\x1b[99999999999999999999Cb") fails :too_wide
  expect read("\n".repeat(1000) + "x") fails :too_tall
}

fn cells(text: Str) -> List<Cell> { read(text).picture.rows.flat_map(row => row.value) }

// The colors of an x that follows a sequence of codes, and whether they all came in exactly.
fn after_codes(codes: Str) -> (Color, Color, Bool) {
  imported = read("\x1b[{codes}mx")
  cell = imported.picture.at(Point(0, 0))
  (cell.foreground, cell.background, imported.inexact_line is none)
}

test "bold, reverse, a rounded color and a skipped style, all in one line" {
  text = "\x1b[31;1mA\x1b[22mB\x1b[38;2;255;128;0mC\x1b[0;7mD\x1b[0;32;44;7mE\x1b[0;4mF"
    + "\x1b[1;38;5;1mG"
  expect cells(text) == [
    Cell('A', 9, none),
    Cell('B', 1, none),
    Cell('C', 208, none),
    Cell('D', 0, 7),
    Cell('E', 4, 2),
    Cell('F', none, none),
    Cell('G', 1, none),
  ]
  expect read(text).inexact_line == 1
}

test "colors carry on from row to row, but not into what a tab or a move passes" {
  expect cells("\x1b[31;44ma\n\x1b[C ") == [Cell('a', 1, 4), blank, blank, Cell(' ', none, 4)]
  expect cells("\x1b[44m\t漢") == List.filled(8, blank) + [Cell('?', none, 4), Cell('?', none, 4)]
  expect read("\x1b[31m  \x1b[44m\t\n") fails :nothing_visible
  expect cells("\x1b[7m ") == [Cell(' ', none, 7)]
}

test "an empty number is 0" {
  expect after_codes("1;7;31;44{each(";", ";0", ";00", "m\x1b[")}") == (none, none, true)
  expect after_codes("44;;031") == (1, none, true)
  expect after_codes("38;5;;48;2;;;") == (0, 16, true)
}

test "bold brightens only a foreground from 30 to 37, whichever came first" {
  expect after_codes(each("1;31", "31;1", "1m\x1b[31", "1;91", "1;38;5;1;31")) == (9, none, true)
  expect after_codes(each("1;31;22", "1;0;31", "1;31;38;5;1")) == (1, none, true)
  expect after_codes("1;31;39;41") == (none, 1, true)
}

test "reverse swaps the colors after bold has had its effect" {
  expect after_codes(each("1;7;31;44", "31;44;7;1")) == (4, 9, true)
  expect after_codes("1;7") == (0, 7, true)
  expect after_codes("7;31") == (0, 1, true) and after_codes("7;44") == (4, 7, true)
  expect after_codes("7;31;27") == (1, none, true)
}

test "red, green and blue are rounded, unless a color has just those" {
  expect after_codes("38;2;115;0;0") == (52, none, false)
  expect after_codes("38;2;255;135;0;48;2;8;8;8") == (208, 232, true)
}

test "another style is skipped alone, with any numbers that belong to it" {
  style = each("4", "24", "256", "9".repeat(30), "4:3", "38:5:9", "58;5;7", "58;2;0;1;7")
  expect after_codes("31;{style};44") == (1, 4, false)
}

test "a malformed color is skipped with the rest of its sequence" {
  color = each("38", "48;5", "38;2;1;2", "38;5;256;44", "38;2;0;256;0;44", "48;3;44", "38;5;1:2;44")
  expect after_codes("31;{color}") == (1, none, false)
  expect after_codes("31;{color}m\x1b[42") == (1, 2, false)
}

test "a sequence that's skipped or broken off changes no color" {
  expect cells("\x1b[{each("?31m", "31 m", "31H", "31\x07")}x") == [Cell('x', none, none)]
}

test "the codes for indexed colors give what they do in a terminal emulator" (seed: u64) {
  var text = "", rng = random.new(seed)
  for _ in 0..20 {
    codes = List.filled_by(rng.below(4), _ => match rng.below(4) {
      0 => ["0", "", "39", "49"][rng.below(4)]
      1 => "{38 + 10 * rng.below(2)};5;{rng.below(256)}"
      else => "{[30, 40, 90, 100][rng.below(4)] + rng.below(8)}"
    })

    text.add("\x1b[{codes.join(";")}m{["x", " ", "\x1b[2C", "\t"][rng.below(4)]}")
  }

  imported = read("{text}x")
  expect imported == Imported { picture: screens.printed("{text}x", imported.picture.width, 1) }
}

fn expect_round_trip(grid: Grid) {
  imported = read(export.colored_text(grid))
  expect imported.inexact_line is none
  expect imported.picture.width <= grid.width and imported.picture.height <= grid.height
  expect Grid.filled_by(grid.width, grid.height, point => imported.picture.at(point)) == grid
}

test "an export comes back with every character and color in its place" (sample: Sample) {
  if sample.grid() != Grid(sample.width, sample.height) { expect_round_trip(sample.grid()) }
}

test "every color comes back from an export" {
  expect_round_trip(Grid.filled_by(256, 1, point => Cell('#', u8(point.x), u8(255 - point.x))))
}

// Pieces that make whole, broken and unfinished sequences when they're strung together.
const pieces: List<Text> =
  "\x1b \x1b[ \x1b[ ] \\ 38 5 2 1 7 ; ; : m m C \r \n \t x 漢".split(' ').map(piece => Text(piece))

test "no text panics, or gets a control code into an export" (choices: List<(u8, Char?)>) {
  text =
    choices.map(((n, other)) => other.map(c => "{c}") else pieces[Int(n) % pieces.size]).join("")
  grid = read(text).picture catch Unfit(_) { return }
  exported = export.colored_text(grid)
  for index, part in exported.replace("\n", "").split('\x1b').list() {
    shown = if index == 0 { part } else { part.cut('m').1 else panic("it isn't a color") }
    expect shown.char_list().all(is_typable)
  }

  expect_round_trip(grid)
}

// A run of full blocks, in code page 437.
fn blocks(count: Int) -> List<u8> { List.filled(count, u8(0xdb)) }

test "old BBS art is code page 437, wraps at 80 columns and ends at Ctrl-Z" {
  art = concat([blocks(80), [0xc9, 0xcd, 0xbb], "\r\n\x1aSAUCE00"])
  expect read(art) == exact("{"█".repeat(80)}|╔═╗{".".repeat(77)}")
}

test "UTF-8 doesn't wrap, whatever comes after its Ctrl-Z" {
  expect read("█".repeat(81)) == exact("█".repeat(81))
  expect read(concat(["█".repeat(81), "\x1a", blocks(1)])) == exact("█".repeat(81))
  expect read("a\x1b]0;\x1a\x07b") == inexact("a", line: 1)
}

test "writing in column 80 moves on at once, and a warning still counts the file's lines" {
  (full, empty) = ("█".repeat(80), ".".repeat(79))
  expect read(concat([blocks(80), "\r\n\x01a"])) == inexact("{full}|.{empty}|a{empty}", line: 2)
  expect read(concat(["\x1b[79C ", blocks(1)])) == exact(".|█")
  expect read(concat(["\x1b[80C", blocks(2)])) == exact("{empty}.██")
  expect read(blocks(80 * 1000)).picture.height == 1000
  expect read(blocks(80 * 1000 + 1)) fails :too_tall
}

test "every byte in the upper half of code page 437 is a character, and none is a control code" {
  imported = read(List.filled_by(128, i => u8(128 + i)))
  shown = imported.picture.rows.flat_map(row => row.value).filter(cell => cell != blank)
  expect imported.inexact_line is none and Set.of(shown.map(cell => cell.glyph)).size == 128
}
