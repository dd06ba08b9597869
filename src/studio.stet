// The editor: its state, and what each action does. It knows nothing of keys, screens or files.
part studio_placing

import ./artwork { Artwork, max_side }
import ./caret { Caret }
import ./cell { Cell, CellPart, blank }
import ./fill { Respects }
import ./floating { Floating, Origin }
import ./geometry { Area, Length, Point }
import ./grid { Grid }
import ./history { History }
import ./ink { Effect, Ink, is_painted }
import ./mirror { Flip }
import ./motion { Direction, Stride }
import ./shapes { Brush, Shape }
import ./workspace { LayerAction, Workspace }

pub type Action =
  | move(Direction, Stride)
  | paint
  | erase
  | toggle_pen
  | next_brush
  | next_effect
  | pick_up_ink
  | fill
  | toggle_respect(CellPart)
  | start_shape(Shape)
  | start_typing
  | write(Text)
  | backspace
  | start_selection
  | lift
  | lift_copy
  | flip(Flip)
  | center
  | keep_stamp
  | use_stamp(Size)
  | remove_stamp(Size)
  | bring_in(Grid)
  | layer(LayerAction)
  | start_resizing
  | confirm
  | cancel
  | undo
  | redo

pub type Mode =
  | pen_up
  | pen_down  // The pen paints every cell that it crosses.
  | shaping(Shape, anchor: Point)
  | typing(Caret)
  | selecting(anchor: Point)
  | floating(Floating)
  | resizing(width: Length, height: Length)

pub type Studio {
  pub readonly workspace: Workspace,
  pub readonly mode: Mode = :pen_up,
  pub ink: Ink = Ink {},
  pub readonly brush: Brush = :point,
  pub readonly respects: Respects = Respects {},
  history: History = History(),
}
  // Nothing is drawn, typed or selected on a hidden layer, so no stroke is refused halfway.
  claim @mode is :pen_up | :floating(_) | :resizing(_, _) or @workspace.is_on_visible_layer()

  // The layer that a drop will clear is still there, and can be seen.
  claim if @mode is :floating(held) { held.has_no_hidden_origin(@workspace) }

  // No size is on offer that would grow a side beyond 1000.
  claim if @mode is :resizing(width, height) {
    width <= max(@workspace.artwork.width, 1000) and height <= max(@workspace.artwork.height, 1000)
  }

  // An artwork that's replaced is only one undo or redo away.
  claim every pub method {
    @workspace.artwork == old @workspace.artwork
      or @history.undoable().last() == old @workspace
      or @history.redoable().last() == old @workspace
  }

pub spec fn Studio.undoable(self) -> [Workspace] { @history.undoable() }
pub spec fn Studio.redoable(self) -> [Workspace] { @history.redoable() }

pub fn Studio.new(take artwork: Artwork) -> Studio { Studio { workspace: Workspace(artwork) } }

// Every change to the artwork comes through here, so every one can be undone.
pub fn Studio.apply(edit self, action: Action) {
  // An action that's refused changes nothing.
  claim if fails { identical(self, old self) }

  // However many cells an action changes, it copies and checks their layer only once.
  claim Workspace.change_grid.calls.size <= 1

  // Each change is one step of the history, and ends redo. Nothing else disturbs the history.
  claim if action is not :undo | :redo or old @mode is :floating(_) {
    if @workspace.artwork == old @workspace.artwork {
      @undoable() == (old self).undoable() and @redoable() == (old self).redoable()
    } else {
      @undoable() == (old self).undoable() + [old @workspace] and @redoable().is_empty()
    }
  }

  // Undo and redo take one step, whenever there's one to take and nothing floats.
  claim if action is :undo and old @mode is not :floating(_) {
    fails == (old self).undoable().is_empty()
      and if succeeds {
        @mode is :pen_up
          and @undoable() + [@workspace] == (old self).undoable()
          and @redoable() == (old self).redoable() + [old @workspace]
      }
  }

  claim if action is :redo and old @mode is not :floating(_) {
    fails == (old self).redoable().is_empty()
      and if succeeds {
        @mode is :pen_up
          and @redoable() + [@workspace] == (old self).redoable()
          and @undoable() == (old self).undoable() + [old @workspace]
      }
  }

  // Canceling always works, and keeps the work as it is.
  claim if action is :cancel {
    succeeds and @mode is :pen_up and @workspace == old @workspace
  }

  // A hidden layer changes only with the stack of layers, the canvas's size, an undo or a redo.
  claim if action is not :layer(_) | :undo | :redo
      and not (action is :confirm and old @mode is :resizing(_, _)) {
    every i, layer in old @workspace.artwork.layers {
      layer.is_visible or @workspace.artwork.layers.get(i) == layer
    }
  }

  // While a selection floats, nothing but dropping it, or a copy of it, changes any layer.
  claim if old @mode is :floating(_) and action is not :confirm | :paint {
    @workspace.artwork.layers == old @workspace.artwork.layers
  }

  // Nor does lifting it.
  claim if action is :lift | :lift_copy { @workspace.artwork == old @workspace.artwork }

  // What's lifted is what the current layer has in the selection. Unless it's a copy, that's also
  // the place that its drop will clear.
  claim if action is :lift | :lift_copy and (old self).selection() is some(area) {
    if succeeds {
      @mode is :floating(held)
        and @workspace.layer == old @workspace.layer
        and held.is_copy_of(old @workspace.grid(), area)
        and (action is :lift_copy or held.origin == Origin { layer: old @workspace.layer, area })
    } else {
      every point: Point {
        not area.covers(point) or (old @workspace).grid().at(point) == blank
      }
    }
  }

  // The shelf changes only when a stamp is kept or removed, or with an undo or a redo.
  claim if action is not :keep_stamp | :remove_stamp(_) | :undo | :redo {
    @workspace.artwork.stamps == old @workspace.artwork.stamps
  }

  // What's kept is what floats, or what's selected. Only an empty selection is refused.
  claim if action is :keep_stamp and old @mode is :floating(held) {
    succeeds and @workspace.artwork.has_kept(held.picture, old @workspace.artwork)
  }

  claim if action is :keep_stamp and (old self).selection() is some(area) {
    if succeeds {
      @workspace.artwork.has_kept((old @workspace).grid().crop(area), old @workspace.artwork)
    } else {
      every point: Point {
        not area.covers(point) or (old @workspace).grid().at(point) == blank
      }
    }
  }

  // Removing a stamp removes just that one.
  claim if action is :remove_stamp(index) and old @mode is not :floating(_) {
    shelf = old @workspace.artwork.stamps
    succeeds == (index < shelf.size)
      and @workspace.artwork.layers == old @workspace.artwork.layers
      and (fails or @workspace.artwork.stamps == shelf[..index] + shelf[index + 1..])
  }

  // A stamp floats just as it is on the shelf, and stays there too.
  claim if action is :use_stamp(index) and old @mode is not :floating(_) {
    succeeds
        == ((old @workspace).is_on_visible_layer() and index < old @workspace.artwork.stamps.size)
      and @workspace.artwork == old @workspace.artwork
      and (fails
        or (@mode is :floating(held) and @workspace.artwork.stamps.get(index) == held.picture))
  }

  // A picture that's brought in floats with its top left at the pen, and changes nothing yet.
  claim if action is :bring_in(picture) and old @mode is not :floating(_) {
    succeeds == (old @workspace).is_on_visible_layer()
      and @workspace == old @workspace
      and (fails or @mode == :floating(Floating { picture, corner: @workspace.pen }))
  }

  // Only a lifted selection has a place to clear, and not a copy or a stamp.
  claim if old @mode is not :floating(_) and @mode is :floating(held) and action is not :lift {
    held.origin is none
  }

  // Carrying it changes neither that place nor, apart from a flip, its picture.
  claim if old @mode is :floating(held) and action is not :confirm | :paint | :cancel {
    @mode is :floating(carried)
      and carried.origin == held.origin
      and (action is :flip(_) or carried.picture == held.picture)
  }

  // A drop is refused only on a hidden layer. What stays afloat after a copy is dropped has been
  // lifted from nowhere, so the place that it came from is cleared only once.
  claim if old @mode is :floating(held) and action is :confirm | :paint {
    succeeds == (old @workspace).is_on_visible_layer()
      and if succeeds {
        held.is_dropped(old @workspace, @workspace)
          and @mode
            == if action is :confirm {
              :pen_up
            } else {
              :floating(Floating { ..held, origin: none })
            }
      }
  }

  // A flip mirrors what floats, where it is, and not the stamp on the shelf.
  claim if old @mode is :floating(held) and action is :flip(flip) {
    succeeds
      and @mode == :floating(Floating { ..held, picture: mirror.flipped(held.picture, flip) })
      and @workspace.artwork == old @workspace.artwork
  }

  // Confirming a size always resizes the work to it.
  claim if action is :confirm and old @mode is :resizing(width, height) {
    succeeds and @workspace.artwork == (old @workspace.artwork).resized(width, height)
  }

  // No side grows beyond 1000, though an undo or a redo may bring back one that was.
  claim if action is not :undo | :redo {
    @workspace.artwork.width <= max(old @workspace.artwork.width, 1000)
      and @workspace.artwork.height <= max(old @workspace.artwork.height, 1000)
  }

  // A fill inks the region around the pen, and leaves the other layers and the stamps alone. It's
  // refused only on a hidden layer.
  claim if action is :fill and old @mode is not :floating(_) {
    succeeds == (old @workspace).is_on_visible_layer()
  }

  claim if action is :fill and old @mode is not :floating(_) and succeeds {
    @workspace.differs_only_in_grid(old @workspace)
      and @workspace.pen == old @workspace.pen
      and is_painted(
        old @workspace.grid(),
        @workspace.grid(),
        old @ink,
        fill.region(old @workspace.grid(), old @workspace.pen, old @respects),
      )
  }

  before = copy @workspace
  if @mode is :floating(floating) { @carry(floating, action) } else { @perform(action) }
  if action is not :undo | :redo and @workspace.artwork != before.artwork {
    @history.record(before)
  }
}

pub fn Studio.selection(self) -> Area? {
  if @mode is :selecting(anchor) { Area.between(anchor, @workspace.pen) } else { none }
}

// These are the only actions that do anything while a selection floats.
fn Studio.carry(edit self, take floating: Floating, action: Action) {
  proved require @mode == :floating(floating)

  canvas = @workspace.artwork.canvas()
  match action {
    :move(direction, stride) => floating.move(direction, stride, canvas)
    :center => floating.corner.x = (canvas.width - floating.picture.width) / 2
    :flip(flip) => floating.picture = mirror.flipped(floating.picture, flip)
    :paint => {
      floating.drop_on(edit @workspace)
      floating.origin = none
    }
    :keep_stamp => @workspace.keep_stamp(floating.picture)
    :layer(:go(neighbor)) => @workspace.change_layers(:go(neighbor))
    :confirm => return @confirm()
    :cancel => {
      @mode = :pen_up
      return
    }
    else => return
  }

  @hold(floating)
}

// The pen rides in the middle of what it carries, so the screen scrolls to follow.
fn Studio.hold(edit self, take floating: Floating) {
  proved require floating.has_no_hidden_origin(@workspace)

  @workspace.move_pen(floating.area().center())
  @mode = :floating(floating)
}

fn Studio.perform(edit self, action: Action) {
  proved require @mode is not :floating(_)
  claim if fails { identical(self, old self) }
  claim if action is not :layer(_) | :undo | :redo
      and not (action is :confirm and old @mode is :resizing(_, _)) {
    @workspace.artwork.layers == old @workspace.artwork.layers
      or ((old @workspace).is_on_visible_layer()
        and @workspace.differs_only_in_grid(old @workspace))
  }

  match action {
    :move(direction, stride) => @move(direction, stride)
    :paint => @dab(@ink)
    :erase => @erase()
    :toggle_pen => @toggle_pen()
    :next_brush => @brush = Brush.all[(Int(@brush) + 1) % Brush.all.size]
    :next_effect => @ink.effect = Effect.all[(Int(@ink.effect) + 1) % Effect.all.size]
    :pick_up_ink => @pick_up_ink()
    :fill => @fill()
    :toggle_respect(:character) => @respects.character = not @respects.character
    :toggle_respect(:foreground) => @respects.foreground = not @respects.foreground
    :toggle_respect(:background) => @respects.background = not @respects.background
    :start_shape(shape) => @start_shape(shape)
    :start_typing => {
      @workspace.check_visible()
      @mode = :typing(Caret(@workspace.pen))
    }
    :write(text) => if edit @mode is :typing(caret) { caret.write(edit @workspace, text, @ink) }
    :backspace => if edit @mode is :typing(caret) { caret.backspace(edit @workspace) }
    :start_selection => {
      @workspace.check_visible()
      @mode = :selecting(@workspace.pen)
    }
    :lift => if @selection() is some(area) { @hold(Floating.lifted(@workspace, area)) }
    :lift_copy => if @selection() is some(area) { @hold(Floating.copied(@workspace, area)) }
    :flip(_) | :center => {}  // These need a floating selection.
    :keep_stamp => if @selection() is some(area) {
      @workspace.keep_stamp(Floating.copied(@workspace, area).picture)
      @mode = :pen_up
    }
    :use_stamp(index) => {
      @workspace.check_visible()
      @hold(Floating.stamp(@workspace, index))
    }
    :remove_stamp(index) => @workspace.remove_stamp(index)
    :bring_in(picture) => {
      @workspace.check_visible()
      @mode = :floating(Floating { picture, corner: @workspace.pen })
    }
    :layer(change) => {
      @workspace.change_layers(change)
      @mode = :pen_up
    }
    :start_resizing => @mode = :resizing(@workspace.artwork.width, @workspace.artwork.height)
    :confirm => @confirm()
    :cancel => @mode = :pen_up
    :undo => {
      @history.undo(edit @workspace)
      @mode = :pen_up
    }
    :redo => {
      @history.redo(edit @workspace)
      @mode = :pen_up
    }
  }
}

fn Studio.move(edit self, direction: Direction, stride: Stride) {
  canvas = @workspace.artwork.canvas()
  offset = motion.offset(direction, stride, canvas)
  if @mode is :resizing(width, height) {
    if stride is not :to_edge {
      @mode = :resizing(
        allowed_side(width + offset.x, canvas.width),
        allowed_side(height + offset.y, canvas.height),
      )
    }

    return
  }

  from = @workspace.pen
  @workspace.move_pen(from.plus(offset))
  if @mode is :pen_down { @workspace.draw(:line, from, @ink, @brush, canvas) }
  if edit @mode is :typing(caret) { caret.position = @workspace.pen }
}

// A resize stops at the limit, or at the side's present length if that's over the limit already.
fn allowed_side(wanted: Int, present: Length) -> Length { wanted.clamp(1, max(present, max_side)) }

// Choosing another shape partway through keeps the anchor.
fn Studio.start_shape(edit self, shape: Shape) {
  @workspace.check_visible()
  @mode = :shaping(shape, if @mode is :shaping(_, anchor) { anchor } else { @workspace.pen })
}

fn Studio.fill(edit self) {
  // The ink goes on the fill's region, and nowhere else in the layer.
  claim if succeeds {
    is_painted(
      old @workspace.grid(),
      @workspace.grid(),
      @ink,
      fill.region(old @workspace.grid(), old @workspace.pen, @respects),
    )
  }

  claim @workspace.differs_only_in_grid(old @workspace)
  claim succeeds == old @workspace.artwork.layers[@workspace.layer].is_visible

  points = fill.region(@workspace.grid(), @workspace.pen, @respects)
  @workspace.change_grid((edit grid) => @ink.paint(edit grid, points))
}

fn Studio.dab(edit self, ink: Ink) {
  points = @brush.footprint(@workspace.pen)
  @workspace.change_grid((edit grid) => ink.paint(edit grid, points))
}

fn Studio.erase(edit self) {
  area = @selection() else return @dab(Ink { effect: :erase })
  @workspace.change_grid((edit grid) => grid.clear(area))
  @mode = :pen_up
}

fn Studio.toggle_pen(edit self) {
  if @mode is :pen_down {
    @mode = :pen_up
  } else {
    @dab(@ink)
    @mode = :pen_down
  }
}

fn Studio.pick_up_ink(edit self) {
  cell = @workspace.artwork.seen_at(@workspace.pen)
  @ink = Ink { ..@ink, glyph: cell.glyph, foreground: cell.foreground, background: cell.background }
}
