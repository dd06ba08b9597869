// What confirming a shape, a floating selection or a size gives. That has two halves: `outlook` has
// the canvas's size and the pen, and `lay_down` has the cells. Confirming and the preview both go
// by those, so what's shown is what's got.
part of studio

pub data Outlook { canvas: Area, pen: Point }

// This looks at no cell, so the screen can use it to choose its window.
pub fn Studio.outlook(self) -> Outlook {
  :resizing(width, height) = @mode
    else return Outlook { canvas: @workspace.artwork.canvas(), pen: @workspace.pen }

  // The pen keeps the corner that moves in sight.
  Outlook { canvas: Area { corner: Point(0, 0), width, height }, pen: Point(width - 1, height - 1) }
}

// Given a window, this saves time by leaving out what's beyond it.
fn Studio.lay_down(self, edit workspace: Workspace, window: Area? = none) {
  match @mode {
    :shaping(shape, anchor) =>
      workspace.draw(shape, anchor, @ink, @brush, window else workspace.artwork.canvas())
    :floating(floating) if window is some(area) => floating.within(area).drop_on(edit workspace)
    :floating(floating) => floating.drop_on(edit workspace)
    :resizing(_, _) | :pen_up | :pen_down | :typing(_) | :selecting(_) => {}
  }
}

fn Studio.confirm(edit self) {
  Outlook { canvas, pen } = @outlook()
  var workspace = copy @workspace
  @lay_down(edit workspace)
  if @mode is :resizing(_, _) { workspace.resize(canvas.width, canvas.height, pen) }
  @workspace = workspace
  @mode = :pen_up
}

// What would be seen in one window after confirming. It isn't the work: its `draft` is stale beyond
// the window, and hasn't been resized.
pub type Preview { window: Area, canvas: Area, draft: Artwork }

// If confirming would be refused, this shows the work as it is. It runs several times for each key.
pub fn Studio.preview(self, window: Area) -> Preview {
  var workspace = copy @workspace
  @lay_down(edit workspace, window) catch _ {}
  Preview { window, canvas: @outlook().canvas, draft: workspace.artwork }
}

// Returns none beyond the canvas's edges.
pub fn Preview.seen_at(self, point: Point) -> Cell? {
  require @window.has(point)

  if @canvas.has(point) { @draft.seen_at(point) } else { none }
}

pub spec fn Preview.draft_for_proofs(self) -> Artwork { @draft }
