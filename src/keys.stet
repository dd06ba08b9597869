// What each key does in each mode. The hints on the screen come from the same lists.
import extra/tui { Keystroke }
import ./cell { CellPart }
import ./dialog { Dialog }
import ./motion { Direction }
import ./studio { Action, Mode }

pub type Command = act(Action) | open(Dialog) | choose(CellPart) | save | export | quit

// `key` is a name that `Keystroke.read` accepts.
pub data Binding { key: Text, help: Text, command: Command }

fn Binding.new(key: Str, help: Str, command: Command) -> Binding { Binding { key, help, command } }

const drawing: List<Binding> = [
  Binding("?", "all keys", :open(:help)),
  Binding("space", "paint", :act(:paint)),
  Binding("d", "pen down/up", :act(:toggle_pen)),
  Binding("g", "character", :choose(:character)),
  Binding("c", "color", :choose(:foreground)),
  Binding("C", "background", :choose(:background)),
  Binding("x", "erase", :act(:erase)),
  Binding("l", "line", :act(:start_shape(:line))),
  Binding("o", "ellipse", :act(:start_shape(:ellipse))),
  Binding("r", "box", :act(:start_shape(:box))),
  Binding("f", "fill", :act(:fill)),
  Binding("t", "type", :act(:start_typing)),
  Binding("v", "select", :act(:start_selection)),
  Binding("s", "stamps", :open(:stamps(0))),
  Binding("b", "next brush", :act(:next_brush)),
  Binding("m", "next ink effect", :act(:next_effect)),
  Binding("i", "pick up ink", :act(:pick_up_ink)),
  Binding("u", "undo", :act(:undo)),
  Binding("U", "redo", :act(:redo)),
  Binding("w", "save", :save),
  Binding("W", "save as", :open(:save_as("", "", :stay))),
  Binding("e", "export", :export),
  Binding("I", "bring in a file", :open(:bring_in("", ""))),
  Binding("q", "quit", :quit),
  Binding("O", "solid ellipse", :act(:start_shape(:solid_ellipse))),
  Binding("R", "solid box", :act(:start_shape(:solid_box))),
  Binding("1", "fill by character", :act(:toggle_respect(:character))),
  Binding("2", "fill by color", :act(:toggle_respect(:foreground))),
  Binding("3", "fill by background", :act(:toggle_respect(:background))),
  Binding("n", "new layer", :act(:layer(:add))),
  Binding("N", "name layer", :open(:layer_name(""))),
  Binding("h", "hide/show layer", :act(:layer(:toggle_visible))),
  Binding("X", "delete layer", :act(:layer(:remove))),
  Binding("[", "layer below", :act(:layer(:go(:below)))),
  Binding("]", "layer above", :act(:layer(:go(:above)))),
  Binding("\{", "lower layer", :act(:layer(:swap_with(:below)))),
  Binding("}", "raise layer", :act(:layer(:swap_with(:above)))),
  Binding("z", "resize canvas", :act(:start_resizing)),
]

const shaping: List<Binding> = [
  Binding("enter", "draw it", :act(:confirm)),
  Binding("esc", "cancel", :act(:cancel)),
  Binding("l", "line", :act(:start_shape(:line))),
  Binding("o", "ellipse", :act(:start_shape(:ellipse))),
  Binding("O", "solid ellipse", :act(:start_shape(:solid_ellipse))),
  Binding("r", "box", :act(:start_shape(:box))),
  Binding("R", "solid box", :act(:start_shape(:solid_box))),
  Binding("b", "next brush", :act(:next_brush)),
  Binding("g", "character", :choose(:character)),
  Binding("c", "color", :choose(:foreground)),
  Binding("C", "background", :choose(:background)),
  Binding("m", "next ink effect", :act(:next_effect)),
]

const typing: List<Binding> = [
  Binding("esc", "stop typing", :act(:cancel)),
  Binding("enter", "next line", :act(:write("\n"))),
  Binding("backspace", "erase", :act(:backspace)),
]

const selecting: List<Binding> = [
  Binding("enter", "lift", :act(:lift)),
  Binding("c", "lift a copy", :act(:lift_copy)),
  Binding("s", "keep as stamp", :act(:keep_stamp)),
  Binding("x", "erase", :act(:erase)),
  Binding("esc", "cancel", :act(:cancel)),
]

const floating: List<Binding> = [
  Binding("enter", "drop", :act(:confirm)),
  Binding("space", "drop a copy", :act(:paint)),
  Binding("h", "flip left-right", :act(:flip(:left_right))),
  Binding("v", "flip top-bottom", :act(:flip(:top_bottom))),
  Binding("c", "center", :act(:center)),
  Binding("[", "layer below", :act(:layer(:go(:below)))),
  Binding("]", "layer above", :act(:layer(:go(:above)))),
  Binding("s", "keep as stamp", :act(:keep_stamp)),
  Binding("esc", "cancel", :act(:cancel)),
]

const resizing: List<Binding> = [
  Binding("enter", "keep this size", :act(:confirm)),
  Binding("esc", "cancel", :act(:cancel)),
]

// These work in every mode, and have no hint.
const anywhere: List<Binding> = [
  Binding("ctrl+s", "save", :save),
  Binding("home", "left edge", :act(:move(:left, :to_edge))),
  Binding("end", "right edge", :act(:move(:right, :to_edge))),
  Binding("pageup", "top edge", :act(:move(:up, :to_edge))),
  Binding("pagedown", "bottom edge", :act(:move(:down, :to_edge))),
  Binding("esc", "cancel", :act(:cancel)),
]

// The most useful come first, since the screen shows only as many hints as fit.
pub fn bindings(mode: Mode) -> [Binding] {
  match mode {
    :pen_up | :pen_down => drawing
    :shaping(_, _) => shaping
    :typing(_) => typing
    :selecting(_) => selecting
    :floating(_) => floating
    :resizing(_, _) => resizing
  }
}

pub table arrow(key: tui.Key) -> Direction? {
  :left  => :left
  :right => :right
  :up    => :up
  :down  => :down
  else   => none
}

pub fn command_for(mode: Mode, stroke: Keystroke) -> Command? {
  if arrow(stroke.key) is some(direction) {
    return :act(:move(direction, if stroke.mods is :plain { :step } else { :leap }))
  }

  if mode is :typing(_) and stroke.key is :char(character) and stroke.mods is :plain {
    return :act(:write("{character}"))
  }

  bound_to(bindings(mode), stroke) else bound_to(anywhere, stroke)
}

fn bound_to(choices: [Binding], stroke: Keystroke) -> Command? {
  choices.first_where(binding => Keystroke.read(binding.key) == stroke)?.command
}
