// A terminal, for the export's claims. It follows ECMA-48 and xterm's 256 colors, shares no code
// with the export, and isn't built into the program. Its lines never wrap, and every character is
// one column wide.
import ./cell { Cell, Color }
import ./geometry { Point }

// What one column of a line shows.
pub spec data Mark { code_point: Int = 32, foreground: Color = none, background: Color = none }

pub spec fn Mark.of(cell: Cell) -> Mark {
  Mark { code_point: Int(cell.glyph), foreground: cell.foreground, background: cell.background }
}

// What the next number in a color sequence means. In `38;5;208` they're a code, the 5 and an index.
pub spec type Role = code | five(is_background: Bool) | index(is_background: Bool)

// After anything that it doesn't understand, the terminal stays `confused`.
pub spec type Reading = text | escape | number(Role, so_far: Int) | confused

// One of the two colors that a terminal prints with. It's `unseen` if a code has changed it, and
// nothing has been printed in it yet.
pub spec data Setting { color: Color = none, is_unseen: Bool = false }

pub spec data Terminal {
  lines: List<List<Mark>> = [],  // those that have ended
  line: List<Mark> = [],
  foreground: Setting = Setting {},
  background: Setting = Setting {},
  reading: Reading = :text,
  has_bled: Bool = false,        // A line ended with a background, which would fill the next.
  has_spare_code: Bool = false,  // A code changed no color, or was overruled before it was seen.
}

// What a terminal that's in its usual colors makes of a text.
pub spec fn printing(text: [u8]) -> Terminal { Terminal {}.after(utf8_chars(text)) }

// Whether it has understood everything, is at the start of a line, and has met neither fault.
pub spec fn Terminal.is_clean(self) -> Bool {
  @reading is :text and @line.is_empty() and not @has_bled and not @has_spare_code
}

// What it shows at a point, counting from where the text began.
pub spec fn Terminal.mark_at(self, point: Point) -> Mark {
  line = if point.y == @lines.size { @line } else { @lines.get(point.y) else [] }
  line.get(point.x) else Mark {}
}

pub spec fn Terminal.has_usual_colors(self) -> Bool {
  @foreground.color is none and @background.color is none
}

pub spec fn Terminal.after(self, code_points: [Int]) -> Terminal {
  last = code_points.last() else return self
  @after(code_points[..code_points.size - 1]).receive(last)
}

pub spec fn Terminal.receive(self, c: Int) -> Terminal {
  match @reading {
    :text if c == 0x1b => @now_reading(:escape)
    :text if c == '\n' => @end_line()
    :text if 0x20 <= c < 0x7f or c >= 0xa0 => @put(c)
    :escape if c == '[' => @now_reading(:number(:code, 0))
    :number(role, n) if '0' <= c <= '9' => @now_reading(:number(role, 10 * n + c - '0'))
    :number(role, n) if c == ';' => @obey(role, n)
    :number(role, n) if c == 'm' => @obey(role, n).end_sequence()
    else => @now_reading(:confused)
  }
}

pub spec fn Terminal.now_reading(self, reading: Reading) -> Terminal {
  Terminal { ..self, reading }
}

// A space shows only the background.
pub spec fn Terminal.put(self, code_point: Int) -> Terminal {
  is_space = code_point == ' '
  foreground = if is_space { none } else { @foreground.color }
  Terminal {
    ..self,
    line: @line + [Mark { code_point, foreground, background: @background.color }],
    foreground: Setting { ..@foreground, is_unseen: @foreground.is_unseen and is_space },
    background: Setting { ..@background, is_unseen: false },
  }
}

pub spec fn Terminal.end_line(self) -> Terminal {
  Terminal {
    ..self,
    lines: @lines + [@line],
    line: [],
    background: Setting { ..@background, is_unseen: false },
    has_bled: @has_bled or @background.color is not none,
  }
}

pub spec fn Terminal.end_sequence(self) -> Terminal {
  @now_reading(if @reading is :number(:code, _) { :text } else { :confused })
}

pub spec fn Terminal.obey(self, role: Role, n: Int) -> Terminal {
  match role {
    :code if n == 0 => @reset()
    :code if 30 <= n <= 37 => @set(false, u8(n - 30))
    :code if n == 38 => @now_reading(:number(:five(false), 0))
    :code if n == 39 => @set(false, none)
    :code if 40 <= n <= 47 => @set(true, u8(n - 40))
    :code if n == 48 => @now_reading(:number(:five(true), 0))
    :code if n == 49 => @set(true, none)
    :code if 90 <= n <= 97 => @set(false, u8(n - 90 + 8))
    :code if 100 <= n <= 107 => @set(true, u8(n - 100 + 8))
    :five(is_background) if n == 5 => @now_reading(:number(:index(is_background), 0))
    :index(is_background) if 0 <= n <= 255 => @set(is_background, u8(n))
    else => @now_reading(:confused)
  }
}

pub spec fn Terminal.set(self, is_background: Bool, color: Color) -> Terminal {
  earlier = if is_background { @background } else { @foreground }
  Terminal {
    ..self,
    foreground: if is_background { @foreground } else { Setting { color, is_unseen: true } },
    background: if is_background { Setting { color, is_unseen: true } } else { @background },
    reading: :number(:code, 0),
    has_spare_code: @has_spare_code or earlier.color == color or earlier.is_unseen,
  }
}

pub spec fn Terminal.reset(self) -> Terminal {
  Terminal {
    ..self,
    foreground: Setting { color: none, is_unseen: @foreground.color is not none },
    background: Setting { color: none, is_unseen: @background.color is not none },
    reading: :number(:code, 0),
    has_spare_code: @has_spare_code
      or (@foreground.color is none and @background.color is none)
      or @foreground.is_unseen
      or @background.is_unseen,
  }
}
