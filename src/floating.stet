// A picture that hovers over the canvas. The artwork isn't touched until it's dropped, not even
// where it was lifted from, so canceling or saving in the meantime can't lose anything.
import ./cell { Cell, blank }
import ./geometry { Area, Point }
import ./grid { Grid }
import ./motion { Direction, Stride }
import ./workspace { Refusal, Workspace }

// Where a picture was lifted from. That area is cleared when it's dropped.
pub data Origin { layer: Size, area: Area }

pub data Floating { picture: Grid, corner: Point, origin: Origin? = none }

// Whether this holds just what a grid has in an area, and hovers right over it.
pub spec fn Floating.is_copy_of(self, grid: Grid, area: Area) -> Bool {
  @area() == area and every point: Point {
    if area.covers(point) { @picture.placed_at(@corner, point) == grid.at(point) }
  }
}

// Picks up a copy of an area of the current layer.
pub fn Floating.copied(workspace: Workspace, area: Area) -> Floating {
  claim if succeeds {
    result.is_copy_of(workspace.grid(), area) and result.origin is none
  }

  claim fails == every point: Point {
    not area.covers(point) or workspace.grid().at(point) == blank
  }

  picture = workspace.grid().crop(area)
  proof grid.crop_copies_its_area(workspace.grid(), area)
  if picture == Grid(area.width, area.height) { fail Refusal.empty_selection }
  Floating { picture, corner: area.corner }
}

pub fn Floating.lifted(workspace: Workspace, area: Area) -> Floating {
  Floating { ..Floating.copied(workspace, area), origin: Origin { layer: workspace.layer, area } }
}

// Takes a copy of a stamp from the shelf, centered on the pen.
pub fn Floating.stamp(workspace: Workspace, index: Size) -> Floating {
  picture = workspace.artwork.stamps.get(index) else fail Refusal.no_such_stamp
  Floating { picture, corner: workspace.pen.minus(Point(picture.width / 2, picture.height / 2)) }
}

pub fn Floating.area(self) -> Area {
  Area { corner: @corner, width: @picture.width, height: @picture.height }
}

// Returns the part of this whose drop would change what's in the window.
pub fn Floating.within(self, window: Area) -> Floating {
  claim every point: Point {
    if window.covers(point) {
      result.picture.placed_at(result.corner, point) == @picture.placed_at(@corner, point)
        and every layer: Int {
          result.was_lifted_from(layer, point) == @was_lifted_from(layer, point)
        }
    }
  }

  Floating {
    picture: @picture.crop(Area { ..window, corner: window.corner.minus(@corner) }),
    corner: window.corner,
    origin: if @origin is some(origin) and origin.area.overlap(window) is some(area) {
      Origin { ..origin, area }
    } else {
      none
    },
  }
}

// It may hang over the canvas's edges, but one cell always stays inside.
pub fn Floating.move(edit self, direction: Direction, stride: Stride, canvas: Area) {
  if stride is :to_edge {
    match direction {
      :left => @corner.x = 0
      :right => @corner.x = canvas.width - @picture.width
      :up => @corner.y = 0
      :down => @corner.y = canvas.height - @picture.height
    }
  } else {
    Point { x, y } = @corner.plus(motion.offset(direction, stride, canvas))
    @corner = Point(
      x.clamp(1 - @picture.width, canvas.width - 1),
      y.clamp(1 - @picture.height, canvas.height - 1),
    )
  }
}

// Whether `after` is `before` with this dropped on its current layer.
pub spec fn Floating.is_dropped(self, before: Workspace, after: Workspace) -> Bool {
  after.artwork.differs_only_in_cells(before.artwork) and every i, layer in after.artwork.layers {
    every point: Point {
      if layer.grid.has(point) { layer.grid.at(point) == @cell_after_drop(before, i, point) }
    }
  }
}

// The place that it came from is cleared, and then the picture is laid over the current layer.
spec fn Floating.cell_after_drop(self, before: Workspace, layer: Int, point: Point) -> Cell {
  require 0 <= layer < before.artwork.layers.size

  beneath = if @was_lifted_from(layer, point) {
    blank
  } else {
    before.artwork.layers[layer].grid.at(point)
  }

  if layer == before.layer { @picture.placed_at(@corner, point).over(beneath) } else { beneath }
}

pub spec fn Floating.has_no_hidden_origin(self, workspace: Workspace) -> Bool {
  origin = @origin else return true
  workspace.artwork.layers.get(origin.layer) is some(layer) and layer.is_visible
}

pub spec fn Floating.was_lifted_from(self, layer: Int, point: Point) -> Bool {
  @origin is some(origin) and origin.layer == layer and origin.area.covers(point)
}

pub fn Floating.drop_on(self, edit workspace: Workspace) {
  claim succeeds == (old workspace).is_on_visible_layer()
  claim if fails { workspace == old workspace } else { @is_dropped(old workspace, workspace) }
  claim workspace.layer == old workspace.layer

  workspace.check_visible()
  if @origin is some(origin) { workspace.clear(origin.layer, origin.area) }
  workspace.change_grid((edit grid) => grid.overlay(@picture, @corner))
}

// A drop spares every cell that it neither lands on nor was lifted from, in every layer.
pub proof fn drop_spares_the_rest(
  held: Floating,
  before: Workspace,
  after: Workspace,
  layer: Size,
  point: Point,
) {
  require held.is_dropped(before, after), layer < before.artwork.layers.size
  require not held.was_lifted_from(layer, point)
  require layer != before.layer or not held.area().covers(point)

  claim after.artwork.layers[layer].grid.at(point) == before.artwork.layers[layer].grid.at(point)
}
