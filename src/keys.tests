import ./caret { Caret }
import ./floating { Floating }
import ./geometry { Point }
import ./grid { Grid }

test "every binding can be reached by its key" {
  origin = Point(0, 0)
  mode: Mode = each(
    :pen_up,
    :pen_down,
    :shaping(:line, origin),
    :typing(Caret(origin)),
    :selecting(origin),
    :floating(Floating { picture: Grid(1, 1), corner: origin }),
    :resizing(1, 1),
  )
  for binding in bindings(mode) + anywhere {
    stroke = Keystroke.read(binding.key) else panic("{binding.key} isn't a key")
    expect command_for(mode, stroke) == binding.command
  }
}
