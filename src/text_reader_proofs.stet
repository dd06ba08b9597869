// How the reader keeps in step with the terminal's model.
part of text_reader

// Whether this has laid out just what a terminal shows, and will make the same of what comes next.
spec fn Reader.follows(self, terminal: Terminal) -> Bool {
  not @wraps
    and @inexact_line is none
    and @row == terminal.lines.size
    and @column == terminal.line.size
    and (every point: Point { Mark.of(@cell_at(point)) == terminal.mark_at(point) })
    and match terminal.reading {
      :text => @reading is :text and has_colors_of(@rendition, terminal)
      :escape => @reading is :escape and has_colors_of(@rendition, terminal)
      :number(role, n) => @reading is :sequence(sequence)
        and sequence.number is some(number)
        and number == min(n, 1000)
        and has_colors_of(sequence.codes.rendition, terminal)
        and not sequence.codes.has_lost_detail
        and is_same_role(sequence.codes.role, role)
      :confused => false
    }
}

spec fn has_colors_of(rendition: Rendition, terminal: Terminal) -> Bool {
  rendition.foreground == terminal.foreground.color
    and rendition.background == terminal.background.color
    and not rendition.is_bold
    and not rendition.is_reversed
}

spec fn is_same_role(mine: color_codes.Role, theirs: terminal_model.Role) -> Bool {
  match theirs {
    :code => mine is :code
    :five(is_background) => mine == :form(if is_background { :background } else { :foreground })
    :index(is_background) => mine == :index(if is_background { :background } else { :foreground })
  }
}

// A terminal never takes back what it has shown, and Ctrl-Z would have confused it for good.
proof fn fitted_all_along(start: Terminal, code_points: [Int]) {
  claim if fits_a_canvas(start.after(code_points)) {
    fits_a_canvas(start) and not code_points.has(0x1a)
  }

  if code_points.size > 0 { fitted_all_along(start, code_points[..code_points.size - 1]) }
}

proof fn has_no_end_of_text(start: Terminal, text: [u8]) {
  require is_utf8(text), fits_a_canvas(start.after(utf8_chars(text)))
  claim not text.has(end_of_text)

  fitted_all_along(start, utf8_chars(text))
}
