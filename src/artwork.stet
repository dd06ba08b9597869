// The work that's saved: a stack of layers on one canvas, and a shelf of stamps.
import bytes { Bytes }
import ./cell { Cell, blank }
import ./geometry { Area, Length, Point }
import ./grid { Grid }

// The most columns or rows that a canvas may be given. This isn't part of Artwork's type, since a
// larger work that was saved before there was a limit still has to open.
pub const max_side = 1000

pub data Layer { name: Text, is_visible: Bool = true, grid: Grid }

// The first layer is the bottom one.
pub data Artwork { width: Length, height: Length, layers: List<Layer>, stamps: List<Grid> }
  where layers.size >= 1,
    layers.all(layer => layer.grid.width == width and layer.grid.height == height)

pub Artwork is Bytes { is_saved = true }

pub fn Artwork.new(width: Length, height: Length) -> Artwork {
  Artwork {
    width,
    height,
    layers: [Layer { name: "Layer 1", grid: Grid(width, height) }],
    stamps: [],
  }
}

pub fn Artwork.canvas(self) -> Area { Area { corner: Point(0, 0), width: @width, height: @height } }

// Returns what's seen at a point, looking down through the visible layers.
pub fn Artwork.seen_at(self, point: Point) -> Cell {
  claim is_seen_through(@layers, point, result)

  var seen = blank
  for done, layer in @layers {
    invariant is_seen_through(@layers[..done], point, seen)

    if layer.is_visible { seen = layer.grid.at(point).over(seen) }
  }

  seen
}

// The character is that of the highest visible layer which has anything at the point, and the
// background is that of the highest which has one. A hidden layer counts for nothing.
spec fn is_seen_through(layers: [Layer], point: Point, seen: Cell) -> Bool {
  cells = shown_cells(layers, point)
  top = cells.last_where(cell => cell != blank) else blank
  backdrop = cells.last_where(cell => cell.background is not none) else blank
  seen.glyph == top.glyph
    and seen.foreground == top.foreground
    and seen.background == backdrop.background
}

spec fn shown_cells(layers: [Layer], point: Point) -> [Cell] {
  layers.filter(layer => layer.is_visible).map(layer => layer.grid.at(point))
}

// What's seen at a point depends only on which layers are shown, and on what each has there.
pub proof fn same_cells_look_alike(a: Artwork, b: Artwork, point: Point) {
  require agree_at(a.layers, b.layers, point)
  claim a.seen_at(point) == b.seen_at(point)

  same_cells_are_shown(a.layers, b.layers, point)
}

pub spec fn agree_at(a: [Layer], b: [Layer], point: Point) -> Bool {
  a.size == b.size and every i, layer in a {
    layer.is_visible == b[i].is_visible and layer.grid.at(point) == b[i].grid.at(point)
  }
}

proof fn same_cells_are_shown(a: [Layer], b: [Layer], point: Point) {
  require agree_at(a, b, point)
  claim shown_cells(a, point) == shown_cells(b, point)

  if a.size > 0 {
    same_cells_are_shown(a[..a.size - 1], b[..b.size - 1], point)
  }
}

pub fn Artwork.flattened(self) -> Grid {
  claim result.width == @width and result.height == @height
  claim every point: Point { not result.has(point) or result.at(point) == @seen_at(point) }

  Grid.filled_by(@width, @height, point => @seen_at(point))
}

// Whether this has the size, the stamps and the stack of layers that `before` has, whatever the
// layers' cells hold.
pub spec fn Artwork.differs_only_in_cells(self, before: Artwork) -> Bool {
  @width == before.width
    and @height == before.height
    and @stamps == before.stamps
    and @layers.size == before.layers.size
    and every i, layer in @layers {
      layer.name == before.layers[i].name and layer.is_visible == before.layers[i].is_visible
    }
}

// Whether this has the layers and stamps of `before`, and then the picture, unless that was there.
pub spec fn Artwork.has_kept(self, picture: Grid, before: Artwork) -> Bool {
  @layers == before.layers
    and @stamps
      == if before.stamps.has(picture) { before.stamps } else { before.stamps + [picture] }
}

// Inserts a blank layer, under a name that no other has.
pub fn Artwork.add_layer(edit self, position: Size) {
  require position <= @layers.size

  var number = @layers.size + 1
  while @layers.any(layer => layer.name == "Layer {number}") { number += 1 }
  @layers.insert(position, Layer { name: "Layer {number}", grid: Grid(@width, @height) })
}

// Moves the right and bottom edges, cutting off whatever no longer fits.
pub fn Artwork.resized(take self, width: Length, height: Length) -> Artwork {
  claim result.width == width and result.height == height and result.layers.size == @layers.size

  // Each layer keeps its name, stays shown or hidden, and keeps every cell that still fits.
  claim every i, layer in result.layers {
    layer.name == @layers[i].name and layer.is_visible == @layers[i].is_visible
  }

  claim every i, layer in result.layers {
    every point: Point {
      if layer.grid.has(point) { layer.grid.at(point) == @layers[i].grid.at(point) }
    }
  }

  area = Area { corner: Point(0, 0), width, height }
  layers = @layers.map(layer => Layer { ..layer, grid: layer.grid.crop(area) })

  // allow(slow-guard): It compares two numbers for each layer, which has just been copied whole.
  Artwork { ..self, width, height, layers }
}
