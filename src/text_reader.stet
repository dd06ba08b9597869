// Lays out the text that another program wrote for a terminal, as a picture.
part text_reader_proofs

import unicode
import ./artwork { max_side }
import ./cell { Cell, Glyph, blank, is_typable }
import ./code_page_437
import ./color_codes { Codes, Rendition }
import ./export
import ./geometry { Point }
import ./grid { Grid }
import ./terminal_model { Mark, Terminal, printing }

// `inexact_line` is the first line where something was skipped, replaced or rounded.
pub data Imported { picture: Grid, inexact_line: Int? = none }

// Why a text gives no picture.
pub table Unfit   | message: LogLine {
  nothing_visible | "it holds nothing visible"
  too_wide        | "its picture is over 1000 columns wide"
  too_tall        | "its picture is over 1000 rows tall"
}

// Ctrl-Z ends a text. In BBS art, what follows it is a record of the title and the artist.
pub const end_of_text: u8 = '\x1a'

// Text that isn't UTF-8 is old BBS art, which was written for a screen that wraps at this width.
const bbs_columns = 80

// Whether a terminal has understood everything, and shows only what could be typed on a canvas.
pub spec fn fits_a_canvas(terminal: Terminal) -> Bool {
  terminal.reading is not :confused
    and terminal.lines.size + min(terminal.line.size, 1) <= 1000
    and fits_a_row(terminal.line)
    and every line in terminal.lines { fits_a_row(line) }
}

pub spec fn fits_a_row(line: [Mark]) -> Bool {
  line.size <= 1000 and every mark in line { can_be_typed(mark.code_point) }
}

pub spec fn can_be_typed(code_point: Int) -> Bool {
  0 <= code_point <= 0x10ffff
    and Char.of(u32(code_point)) is some(character)
    and is_typable(character)
}

pub fn read(contents: [u8]) -> Imported {
  claim terminates
  claim never panics except [Reader.count_line]  // That would take 2^63 lines.
  claim if succeeds {
    result.picture.width <= 1000 and result.picture.height <= 1000
  }

  // A text that a terminal understands, and whose characters fit a canvas, comes in as it's shown.
  spec shown = printing(contents)
  spec is_plain = is_utf8(contents) and fits_a_canvas(shown)
  claim if is_plain and shown.reading is :text {
    if succeeds {
      result.inexact_line is none
        and every point: Point { Mark.of(result.picture.at(point)) == shown.mark_at(point) }
    } else {
      every point: Point { shown.mark_at(point) == Mark {} }
    }
  }

  prove if is_plain { not contents.has(end_of_text) } by {
    has_no_end_of_text(Terminal {}, contents)
  }

  bytes = contents.cut(end_of_text).0
  var reader = Reader {}
  if bytes.utf8() is some(text) {
    spec var terminal = Terminal {}
    for character in text.chars {
      invariant if is_plain {
        reader.follows(terminal) and terminal.after(utf8_chars(_rest)) == shown
      }

      spec code_point = Int(character)
      proof fitted_all_along(terminal.receive(code_point), utf8_chars(_rest))
      proof export.reads_in_turn(terminal, [code_point], utf8_chars(_rest))
      reader.receive(character)
      spec terminal = terminal.receive(code_point)
    }
  } else {
    reader.wraps = true
    for byte in bytes { reader.receive(code_page_437.character(byte)) }
  }

  reader.finish()
}

// What the next character is part of. The kinds of sequence are those of ECMA-48.
type Reading =
  | text
  | line_end                    // after a CR
  | escape                      // after an ESC
  | sequence(Sequence)          // after ESC [
  | skipped(first_final: Char)  // a sequence that ends with a character from this one to ~
  | string(ends_at_bell: Bool)  // such as a window's title

// Only a sequence's last character tells whether it's a move, colors or something to skip, so its
// numbers are read as codes just in case. `number` is the latest, and is none if it has a colon.
type Sequence { codes: Codes, number: Count? = 0, has_several: Bool = false }

fn Sequence.end_number(edit self) {
  @codes.read(if @number is some(number) { u8.of(number) } else { none })
  @number = 0
  @has_several = true
}

// A row, a column or a sequence's number. Counting stops at the limit, since every number from
// there up has the same effect: it's off any canvas, and it's no code.
type Count = Int where 0 <= it <= max_side

fn capped(count: Size) -> Count { min(count, max_side) }

const tab_width = 8

// The rows reach only as far as their last cell that holds something, so blanks take no memory.
type Reader {
  rows: List<List<Cell>> = [],
  column: Count = 0,
  row: Count = 0,
  wraps: Bool = false,
  rendition: Rendition = Rendition {},
  reading: Reading = :text,
  line: Int = 1,  // This counts the text's lines, and not the rows that they wrap onto.
  inexact_line: Int? = none,
}
  claim @rows.size <= 1000 and every row in @rows { row.size <= 1000 }
  claim if @rows.last() is some(row) { not row.is_empty() }

fn Reader.receive(edit self, character: Char) {
  claim every before: Terminal {
    after = before.receive(Int(character))
    if (old self).follows(before) and fits_a_canvas(after) { succeeds and @follows(after) }
  }

  match replace(edit @reading, :text) {
    :text => @read_text(character)
    :line_end => if character == '\n' { @read_text(character) } else { @break_off(character) }
    :escape => @read_escape(character)
    :sequence(sequence) => @read_sequence(sequence, character)
    :skipped(first_final) => @skip_sequence(first_final, character)
    :string(ends_at_bell) => match character {
      '\x1b' => @reading = :escape  // The usual terminator, ESC \, is then skipped in its turn.
      '\x18' | '\u{9c}' => {}       // These are "cancel", and the terminator as one character.
      '\x07' if ends_at_bell => {}
      else => @reading = :string(ends_at_bell)
    }
  }
}

fn Reader.read_text(edit self, character: Char) {
  match character {
    '\x1b' => @reading = :escape
    '\r' => @reading = :line_end
    '\n' => {
      @start_row()
      @count_line()
    }
    '\t' => @move_right(tab_width - @column % tab_width)
    ' '..='~' => @put(character)
    else => if is_typable(character) { @put(character) } else { @put_stand_in(character) }
  }
}

// A character that no cell can hold becomes a ? for each column that it takes.
fn Reader.put_stand_in(edit self, character: Char) {
  @note_inexact()
  if character.is_unsafe_to_print() { return }
  for _ in 0..unicode.char_width(character) { @put('?') }
}

fn Reader.read_escape(edit self, character: Char) {
  match character {
    '[' => @reading = :sequence(Sequence { codes: Codes { rendition: @rendition } })
    ']' | 'P' | 'X' | '^' | '_' => {
      @note_inexact()
      @reading = :string(ends_at_bell: character == ']')
    }
    else => @skip_sequence('0', character)
  }
}

fn Reader.read_sequence(edit self, take sequence: Sequence, character: Char) {
  match character {
    '0'..='9' => {
      digit = Int(character) - '0'
      sequence.number = sequence.number.map(so_far => capped(10 * so_far + digit))
      @reading = :sequence(sequence)
    }
    ':' => @reading = :sequence(Sequence { ..sequence, number: none })
    ';' => {
      sequence.end_number()
      @reading = :sequence(sequence)
    }
    'm' => {
      sequence.end_number()
      @rendition = sequence.codes.rendition
      if not sequence.codes.is_exact() { @note_inexact() }
    }
    'C' if sequence.number is some(n) and not sequence.has_several => @move_right(max(n, 1))
    else => @skip_sequence('@', character)
  }
}

fn Reader.skip_sequence(edit self, first_final: Char, character: Char) {
  if character is not ' '..='~' { return @break_off(character) }
  @note_inexact()
  if character < first_final { @reading = :skipped(first_final) }
}

// Skips what had begun, since this character can't be part of it.
fn Reader.break_off(edit self, character: Char) {
  @note_inexact()
  @read_text(character)
}

fn Reader.note_inexact(edit self) { @inexact_line = @inexact_line else @line }

fn Reader.count_line(edit self) { @line += 1 }

fn Reader.move_right(edit self, columns: Count) { @column = capped(@column + columns) }

fn Reader.start_row(edit self) {
  @row = capped(@row + 1)
  @column = 0
}

fn Reader.put(edit self, glyph: Glyph) {
  claim if succeeds {
    every point: Point {
      is_here = point.x == old @column and point.y == old @row
      @cell_at(point)
        == if is_here and @rendition.cell(glyph) != blank {
          @rendition.cell(glyph)
        } else {
          (old self).cell_at(point)
        }
    }
  }

  cell = @rendition.cell(glyph)
  if cell != blank {
    if @column >= max_side { fail Unfit.too_wide }
    if @row >= max_side { fail Unfit.too_tall }
    @rows.grow_to(@row + 1, [])
    @rows[@row].grow_to(@column + 1, blank)
    @rows[@row][@column] = cell
  }

  @move_right(1)
  if @wraps and @column == bbs_columns { @start_row() }
}

fn Reader.cell_at(self, point: Point) -> Cell {
  row = @rows.get(point.y) else return blank
  row.get(point.x) else blank
}

fn Reader.finish(edit self) -> Imported {
  claim every point: Point {
    @cell_at(point) == if succeeds { result.picture.at(point) } else { blank }
  }

  if @reading is not :text { @note_inexact() }
  width = @rows.map(row => row.size).max() else fail Unfit.nothing_visible
  picture = Grid.filled_by(width, @rows.size, point => @cell_at(point))
  Imported { picture, inexact_line: @inexact_line }
}
