// The editor: its state, and what each action does. It knows nothing of keys, screens or files.
import ./artwork { Artwork }
import ./caret { Caret }
import ./fill { Respects }
import ./geometry { Point }
import ./history { History }
import ./ink { Effect, Ink, is_painted }
import ./shapes { Brush, Shape }
import ./workspace { Workspace }

pub table Direction | x: Int | y: Int {
  left              | -1     | 0
  right             | 1      | 0
  up                | 0      | -1
  down              | 0      | 1
}

pub type Stride = step | leap | to_edge

const leap = Point(8, 4)

pub type Respect = character | foreground | background

pub type Action =
  | move(Direction, Stride)
  | paint
  | erase
  | toggle_pen
  | next_brush
  | next_effect
  | pick_up_ink
  | fill
  | toggle_respect(Respect)
  | start_shape(Shape)
  | start_typing
  | write(Text)
  | backspace
  | confirm
  | cancel
  | undo
  | redo

pub type Mode =
  | pen_up
  | pen_down  // The pen paints every cell that it crosses.
  | shaping(Shape, anchor: Point)
  | typing(Caret)

pub type Studio {
  pub readonly workspace: Workspace,
  pub readonly mode: Mode = :pen_up,
  pub ink: Ink = Ink {},
  pub readonly brush: Brush = :point,
  pub readonly respects: Respects = Respects {},
  history: History = History(),
}

pub fn Studio.new(take artwork: Artwork) -> Studio { Studio { workspace: Workspace(artwork) } }

// Every change to the artwork comes through here, so every one can be undone.
pub fn Studio.apply(edit self, action: Action) {
  before = copy @workspace
  @perform(action)
  if action is not :undo | :redo and @workspace.artwork != before.artwork {
    @history.record(before)
  }
}

// What to show: the artwork as it would be if the user confirmed what they're doing.
pub fn Studio.preview(self) -> Artwork {
  (@confirmed() catch _ { @workspace }).artwork
}

fn Studio.confirmed(self) -> Workspace {
  var workspace = copy @workspace
  match @mode {
    :shaping(shape, anchor) => workspace.draw(shape, anchor, @ink, @brush)
    :pen_up | :pen_down | :typing(_) => {}
  }

  workspace
}

fn Studio.perform(edit self, action: Action) {
  match action {
    :move(direction, stride) => @move(direction, stride)
    :paint => @dab(@ink)
    :erase => @dab(Ink { effect: :erase })
    :toggle_pen => @toggle_pen()
    :next_brush => @brush = Brush.all[(Int(@brush) + 1) % Brush.all.size]
    :next_effect => @ink.effect = Effect.all[(Int(@ink.effect) + 1) % Effect.all.size]
    :pick_up_ink => @pick_up_ink()
    :fill => @fill()
    :toggle_respect(:character) => @respects.character = not @respects.character
    :toggle_respect(:foreground) => @respects.foreground = not @respects.foreground
    :toggle_respect(:background) => @respects.background = not @respects.background
    :start_shape(shape) => @start_shape(shape)
    :start_typing => {
      @workspace.check_visible()
      @mode = :typing(Caret(@workspace.pen))
    }
    :write(text) => if edit @mode is :typing(caret) { caret.write(edit @workspace, text, @ink) }
    :backspace => if edit @mode is :typing(caret) { caret.backspace(edit @workspace) }
    :confirm => {
      @workspace = @confirmed()
      @mode = :pen_up
    }
    :cancel => @mode = :pen_up
    :undo => {
      @history.undo(edit @workspace)
      @mode = :pen_up
    }
    :redo => {
      @history.redo(edit @workspace)
      @mode = :pen_up
    }
  }
}

fn Studio.move(edit self, direction: Direction, stride: Stride) {
  reach = match stride {
    :step => Point(1, 1)
    :leap => leap
    :to_edge => Point(@workspace.artwork.width, @workspace.artwork.height)
  }

  offset = Point(direction.x * reach.x, direction.y * reach.y)
  from = @workspace.pen
  @workspace.move_pen(from.plus(offset))
  if @mode is :pen_down { @workspace.draw(:line, from, @ink, @brush) }
  if edit @mode is :typing(caret) { caret.position = @workspace.pen }
}

// Choosing another shape partway through keeps the anchor.
fn Studio.start_shape(edit self, shape: Shape) {
  @workspace.check_visible()
  @mode = :shaping(shape, if @mode is :shaping(_, anchor) { anchor } else { @workspace.pen })
}

fn Studio.fill(edit self) {
  // The ink goes on the fill's region, and nowhere else in the layer.
  claim if succeeds {
    is_painted(
      old @workspace.grid(),
      @workspace.grid(),
      @ink,
      fill.region(old @workspace.grid(), old @workspace.pen, @respects),
    )
  }

  claim succeeds == old @workspace.artwork.layers[@workspace.layer].is_visible

  points = fill.region(@workspace.grid(), @workspace.pen, @respects)
  @workspace.change_grid((edit grid) => @ink.paint(edit grid, points))
}

fn Studio.dab(edit self, ink: Ink) {
  points = @brush.footprint(@workspace.pen)
  @workspace.change_grid((edit grid) => ink.paint(edit grid, points))
}

fn Studio.toggle_pen(edit self) {
  if @mode is :pen_down {
    @mode = :pen_up
  } else {
    @dab(@ink)
    @mode = :pen_down
  }
}

fn Studio.pick_up_ink(edit self) {
  cell = @workspace.artwork.seen_at(@workspace.pen)
  @ink = Ink { ..@ink, glyph: cell.glyph, foreground: cell.foreground, background: cell.background }
}
