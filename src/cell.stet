// One place in a picture: a character and its two colors.
import unicode

// One of the terminal's 256 indexed colors. None is its usual text color, or no background at all.
pub type Color = u8?

// Whether a character takes exactly one column, and can't act on the terminal that prints it.
pub fn is_glyph(character: Char) -> Bool {
  not character.is_unsafe_to_print() and unicode.char_width(character) == 1
}

pub type Glyph = Char where it is ' '..='~' or is_glyph(it)

// Whether a character may be typed or pasted. The letters that make flags may not, since two of
// them join into one wide character. They're still glyphs, so that a file which has them opens.
pub fn is_typable(character: Char) -> Bool {
  is_glyph(character) and character is not '\u{1f1e6}'..='\u{1f1ff}'
}

// A space has no foreground, so that no color which can't be seen stops a fill.
pub data Cell { glyph: Glyph = ' ', foreground: Color = none, background: Color = none }
  where glyph != ' ' or foreground is none

pub type CellPart = character | foreground | background

// The cell that holds nothing. Whatever is beneath it shows through.
pub const blank = Cell {}

pub fn Cell.new(glyph: Glyph, foreground: Color, background: Color) -> Cell {
  Cell { glyph, foreground: if glyph == ' ' { none } else { foreground }, background }
}

// Returns what's seen when this cell lies on another. A character with no background of its own
// takes the one beneath it, so lettering can cross a colored sky.
pub fn Cell.over(self, beneath: Cell) -> Cell {
  claim if @glyph == ' ' and @background is none {
    result == beneath
  } else {
    result.glyph == @glyph and result.foreground == @foreground
  }

  claim result.background == (@background else beneath.background)

  if self == blank { return beneath }
  Cell { ..self, background: @background else beneath.background }
}

test "a cell hides what's beneath it only where it holds something" {
  sky = Cell('~', 14, 4)
  expect blank.over(sky) == sky
  expect Cell('A', 1, none).over(sky) == Cell('A', 1, 4)
  expect Cell(' ', none, 0).over(sky) == Cell(' ', none, 0)
}

test "a space with only a foreground is blank" { expect Cell(' ', 9, none) == blank }

test "a glyph is one column wide and harmless" {
  expect is_glyph(each('a', ' ', 'é', '█', '╔', '♥'))
  expect not is_glyph(each('\x1b', '\n', '\t', '\u{9b}', '\u{301}', '\u{202e}', '漢', '😀'))
}
