// Reads the codes of a "select graphic rendition" sequence, such as ESC[1;38;5;208m.
import ./cell { Cell, Color, Glyph }
import ./palette { Rgb }

// How a terminal is printing. The foreground `is_basic` if one of the codes 30 to 37 chose it.
pub data Rendition {
  foreground: Color = none,
  is_basic: Bool = false,
  background: Color = none,
  is_bold: Bool = false,
  is_reversed: Bool = false,
} where not is_basic or foreground is some(0..=7)

pub fn Rendition.cell(self, glyph: Glyph) -> Cell {
  foreground = if @is_bold and @is_basic {
    @foreground.map(index => index + 8)
  } else {
    @foreground
  }

  if @is_reversed {
    Cell(glyph, @background else 0, foreground else 7)
  } else {
    Cell(glyph, foreground, @background)
  }
}

// A cell has no underline, but the numbers of its color mustn't be taken for codes.
pub type Target = foreground | background | underline

// What the next number means. In `38;5;208` they're a code, a form and an index.
pub type Role =
  | code
  | form(Target)
  | index(Target)
  | red(Target)
  | green(Target, red: u8)
  | blue(Target, red: u8, green: u8)
  | nothing  // It comes after a malformed color.

// What a sequence's numbers so far would do to a rendition.
pub data Codes { rendition: Rendition, role: Role = :code, has_lost_detail: Bool = false }

// Whether nothing would be skipped or rounded if the sequence ended here.
pub fn Codes.is_exact(self) -> Bool { @role is :code and not @has_lost_detail }

// `number` is none if it's over 255, or has parts, as `4:3` does. No such code is known.
pub fn Codes.read(edit self, number: u8?) {
  match (replace(edit @role, :code), number) {
    (:code, some(code)) => @obey(code)
    (:code, none) => @has_lost_detail = true
    (:form(target), some(5)) => @role = :index(target)
    (:form(target), some(2)) => @role = :red(target)
    (:index(target), some(index)) => @set(target, index)
    (:red(target), some(red)) => @role = :green(target, red)
    (:green(target, red), some(green)) => @role = :blue(target, red, green)
    (:blue(target, red, green), some(blue)) => @set_nearest(target, Rgb { red, green, blue })
    else => @role = :nothing
  }
}

fn Codes.obey(edit self, code: u8) {
  match code {
    0 => @rendition = Rendition {}
    1 | 22 => @rendition.is_bold = code == 1
    7 | 27 => @rendition.is_reversed = code == 7
    30..=37 => @rendition = Rendition { ..@rendition, foreground: code - 30, is_basic: true }
    38 => @role = :form(:foreground)
    39 => @set(:foreground, none)
    40..=47 => @set(:background, code - 40)
    48 => @role = :form(:background)
    49 => @set(:background, none)
    58 => @role = :form(:underline)
    90..=97 => @set(:foreground, code - 90 + 8)
    100..=107 => @set(:background, code - 100 + 8)
    else => @has_lost_detail = true
  }
}

fn Codes.set(edit self, target: Target, color: Color) {
  match target {
    :foreground => @rendition = Rendition { ..@rendition, foreground: color, is_basic: false }
    :background => @rendition.background = color
    :underline => @has_lost_detail = true
  }
}

fn Codes.set_nearest(edit self, target: Target, wanted: Rgb) {
  index = wanted.nearest()
  @set(target, index)
  if wanted.distance(index) > 0 { @has_lost_detail = true }
}
