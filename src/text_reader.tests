import ./pictures { picture }

fn exact(rows: Str) -> Imported { Imported { picture: picture(rows) } }

fn inexact(rows: Str, line: Int) -> Imported {
  Imported { picture: picture(rows), inexact_line: line }
}

test "a picture keeps the blanks before it, and ends at the last cell that holds something" {
  expect read("\n  a  \r\n\n b\n \n\n") == exact("...|..a|...|.b.")
  expect read("x" + each(" ", "\n", "\t", "\x1b[999C").repeat(2000)) == exact("x")
}

test "tabs and moves to the right leave blanks" {
  expect read("\ta\n1234567\tb\n12345678\tc")
    == exact("........a........|1234567.b........|12345678........c")
  expect read("a\x1b[{each("", "0", "1", "0".repeat(30) + "1")}Cb") == exact("a.b")
  expect read("a\x1b[10Cb") == exact("a..........b")
}

test "tabs, a title, a wide character, a mark and an unfinished sequence, all in one text" {
  expect read("a\tb\x1b[3Cc\r\n\x1b]0;title\x07\x1b[Kx漢e\u{301}z\x1b[3")
    == inexact("a.......b...c|x??ez........", line: 2)
}

test "a wide character and a flag become question marks" {
  expect read("?\na{each("漢", "😀", "\u{1f1eb}\u{1f1f7}")}b\n漢")
    == inexact("?...|a??b|??..", line: 2)
  expect read("\u{1f1eb}") == inexact("?", line: 1)
}

const skipped: List<Text> = [
  "\x00",
  "\x07",
  "\x08",
  "\r",
  "\x7f",
  "\u{9b}",
  "\u{301}",
  "\u{2028}",
  "\u{202e}",
  "\u{feff}",
  "\x1bc",
  "\x1b7",
  "\x1b(B",
  "\x1b#8",
  "\x1b[2J",
  "\x1b[3D",
  "\x1b[10;20H",
  "\x1b[?25l",
  "\x1b[1 q",
  "\x1b[?3C",
  "\x1b[1;2C",
  "\x1b[1:2C",
  "\x1b[>4;1m",
  "\x1b[1$m",
  "\x1b]0;two\nlines, 漢\x07",
  "\x1b]8;;link\x1b\\",
  "\x1b]0;title\u{9c}",
  "\x1b]0;title\x18",
  "\x1bPq\x07#0\x1b\\",
  "\x1bXa\x1b\\",
  "\x1b^a\x1b\\",
  "\x1b_Ga=T\x1b\\",
]

test "other control characters and sequences are skipped whole, even if the text ends in one" {
  for code in skipped {
    expect read("a\nb{code}c\n{code}") == inexact("a.|bc", line: 2)
    characters = code.char_list().map(character => "{character}")
    for end in 1..=characters.size {
      expect read("a{characters[..end].join("")}") == inexact("a", line: 1)
    }
  }
}

test "a sequence that's broken off doesn't swallow what broke it" {
  start = each("\r", "\x1b", "\x1b(", "\x1b[", "\x1b[3", "\x1b[?3")
  expect read("a{start}\r\nb") == inexact("a|b", line: 1)
  expect read("a{start}█") == inexact("a█", line: 1)
  expect read("a{start}\x1b[Cb") == inexact("a.b", line: 1)
}

test "a text with nothing to see is refused" {
  expect read(each("", "  \n \r\n", "\t\x1b[5C", "\x1b]0;title", "\u{301}")) fails :nothing_visible
}

test "a picture may have 1000 columns and 1000 rows, and no more" {
  expect read("x".repeat(1000)).picture.width == 1000
  expect read("x\n".repeat(1000)).picture.height == 1000
  expect read("\x1b[999Cx").picture.width == 1000
  expect read(each("x".repeat(1001), "x".repeat(999) + "漢", "\x1b[1000Cx")) fails :too_wide
  expect read("a\x1b[99999999999999999999Cb") fails :too_wide
  expect read("\n".repeat(1000) + "x") fails :too_tall
}
