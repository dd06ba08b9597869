// Typing text on the canvas.
import ./cell { Cell, is_typable }
import ./geometry { Point }
import ./ink { Ink }
import ./workspace { Refusal, Workspace }

// Unlike the pen, the caret may pass the right and bottom edges, so that text which doesn't fit is
// cut off and doesn't pile up in the last cell. A new line starts at the column `margin`.
pub data Caret { position: Point, margin: Int }

pub fn Caret.new(position: Point) -> Caret { Caret { position, margin: position.x } }

// Writes typed or pasted text in the ink's colors. If any of it is refused, none is written.
pub fn Caret.write(edit self, edit workspace: Workspace, text: Str, ink: Ink) {
  proved require workspace.is_on_visible_layer()
  claim workspace.differs_only_in_grid(old workspace)
  claim if fails {
    identical(self, old self) and identical(workspace, old workspace)
  }

  characters = text.replace("\r\n", "\n").replace("\r", "\n").char_list()
  if characters.any(character => character != '\n' and not is_typable(character)) {
    fail Refusal.not_a_glyph
  }

  workspace.change_grid((edit grid) => {
    for character in characters {
      if character == '\n' {
        @position = Point(@margin, @position.y + 1)
      } else {
        grid.set(@position, Cell(character, ink.foreground, ink.background))
        @position.x += 1
      }
    }
  })

  workspace.move_pen(@position)
}

pub fn Caret.backspace(edit self, edit workspace: Workspace) {
  if @position.x <= 0 { return }
  @position.x -= 1
  workspace.change_grid((edit grid) => grid.set(@position, cell.blank))
  workspace.move_pen(@position)
}
