// An artwork, and the place in it where the user is working. Undo restores all of this, so that it
// also takes the user back to where the change was.
import ./artwork { Artwork }
import ./geometry { Area, Length, Point }
import ./grid { Grid }
import ./ink { Ink }
import ./shapes { Brush, Shape }

// Why something that the user asked for wasn't done.
pub table Refusal | message: Str {
  hidden_layer    | "This layer is hidden. Show it before you change it."
  not_a_glyph     | "A cell can only hold a character that's one column wide."
  empty_selection | "This layer has nothing in the selection."
  no_such_stamp   | "That stamp isn't on the shelf."
  no_layer_above  | "This is the top layer."
  no_layer_below  | "This is the bottom layer."
  only_layer      | "The only layer can't be deleted."
  nothing_to_undo | "There's nothing to undo."
  nothing_to_redo | "There's nothing to redo."
}

pub type Neighbor = above | below

pub type LayerAction =
  | add
  | remove
  | toggle_visible
  | rename(Text)
  | go(Neighbor)
  | swap_with(Neighbor)

pub type Workspace {
  pub readonly artwork: Artwork,
  pub readonly layer: Size,
  pub readonly pen: Point,
}
  claim @layer < @artwork.layers.size
  claim 0 <= @pen.x < @artwork.width and 0 <= @pen.y < @artwork.height

pub fn Workspace.new(take artwork: Artwork) -> Workspace {
  Workspace { layer: artwork.layers.size - 1, pen: Point(0, 0), artwork }
}

// The pen stops at the canvas's edges.
pub fn Workspace.move_pen(edit self, to: Point) {
  claim @artwork == old @artwork

  @pen = Point(to.x.clamp(0, @artwork.width - 1), to.y.clamp(0, @artwork.height - 1))
}

// The pen needs a new place, since its old one may be cut off.
pub fn Workspace.resize(edit self, width: Length, height: Length, pen: Point) {
  proved require 0 <= pen.x < width and 0 <= pen.y < height

  @artwork = @artwork.resized(width, height)
  @pen = pen
}

// The cells of the current layer.
pub fn Workspace.grid(self) -> read Grid { @artwork.layers[@layer].grid }

pub spec fn Workspace.is_on_visible_layer(self) -> Bool { @artwork.layers[@layer].is_visible }

// Whether nothing in the artwork but the cells of the current layer has changed since `before`.
pub spec fn Workspace.differs_only_in_grid(self, before: Workspace) -> Bool {
  @layer == before.layer
    and @artwork.differs_only_in_cells(before.artwork)
    and every i, layer in @artwork.layers { i == @layer or layer == before.artwork.layers[i] }
}

// A change that the user couldn't see is refused.
pub fn Workspace.check_visible(self) {
  if not @artwork.layers[@layer].is_visible { fail Refusal.hidden_layer }
}

// Changes the cells of the current layer.
pub fn Workspace.change_grid(edit self, change: fn(edit Grid)) {
  @check_visible()
  var grid = copy @grid()
  change(edit grid)
  @artwork.layers[@layer].grid = grid
}

// Draws a shape from a point to the pen. It may leave out what's outside the window.
pub fn Workspace.draw(edit self, shape: Shape, from: Point, ink: Ink, brush: Brush, window: Area) {
  claim succeeds == (old self).is_on_visible_layer()
  claim if succeeds { @differs_only_in_grid(old self) } else { identical(self, old self) }

  to = @pen
  @change_grid((edit grid) => shape.draw(edit grid, from, to, ink, brush, window))
}

pub fn Workspace.clear(edit self, layer: Size, area: Area) {
  require layer < @artwork.layers.size

  @artwork.layers[layer].grid.clear(area)
}

// A stamp that's already on the shelf isn't kept again.
pub fn Workspace.keep_stamp(edit self, take picture: Grid) { @artwork.stamps.push_unique(picture) }

pub fn Workspace.remove_stamp(edit self, index: Size) {
  if index >= @artwork.stamps.size { fail Refusal.no_such_stamp }
  _ = @artwork.stamps.remove(index)
}

pub fn Workspace.change_layers(edit self, action: LayerAction) {
  match action {
    :add => {
      @artwork.add_layer(@layer + 1)
      @layer += 1
    }
    :remove => {
      if @artwork.layers.size == 1 { fail Refusal.only_layer }
      _ = @artwork.layers.remove(@layer)
      if @layer > 0 { @layer -= 1 }
    }
    :toggle_visible => @artwork.layers[@layer].is_visible = not @artwork.layers[@layer].is_visible
    :rename(name) => @artwork.layers[@layer].name = name
    :go(neighbor) => @layer = @position_of(neighbor)
    :swap_with(neighbor) => {
      other = @position_of(neighbor)
      @artwork.layers.swap(@layer, other)
      @layer = other
    }
  }
}

fn Workspace.position_of(self, neighbor: Neighbor) -> Size {
  match neighbor {
    :above => if @layer + 1 < @artwork.layers.size {
      @layer + 1
    } else {
      fail Refusal.no_layer_above
    }
    :below => if @layer > 0 { @layer - 1 } else { fail Refusal.no_layer_below }
  }
}
