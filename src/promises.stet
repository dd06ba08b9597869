// The rules that take several actions to state. Each function does what a user would do, and is
// proved always to return true. The program never calls them.
import ./artwork { Artwork }
import ./cell { blank, is_typable }
import ./export
import ./geometry { Area, Point }
import ./grid { Grid }
import ./mirror { Flip }
import ./studio { Action, Outlook, Studio }
import ./text_reader

// Whatever floats is back as it was, and where it was, after two flips in the same direction.
pub fn two_flips_restore_what_floats(take studio: Studio, flip: Flip) -> Bool {
  claim succeeds and result

  :floating(held) = copy studio.mode else return true
  artwork = copy studio.workspace.artwork
  studio.apply(:flip(flip))
  studio.apply(:flip(flip))
  proof mirror.flipping_twice_restores(held.picture, flip)
  studio.mode == :floating(held) and studio.workspace.artwork == artwork
}

// Nothing is lost or altered on the way up and down.
pub fn dropping_where_lifted_changes_nothing(take studio: Studio) -> Bool {
  claim result

  if studio.mode is not :selecting(_) { return true }
  artwork = copy studio.workspace.artwork
  studio.apply(:lift) catch _ { return true }
  studio.apply(:confirm) catch _ { return true }
  prove every i, layer in studio.workspace.artwork.layers {
    layer.grid == artwork.layers[i].grid
  } by {
    prove every point: Point { layer.grid.at(point) == artwork.layers[i].grid.at(point) }
    grid.same_cells_are_equal(layer.grid, artwork.layers[i].grid)
  }

  studio.workspace.artwork == artwork
}

// What's shown while a shape, a selection or a size is being placed is what confirming gives, at
// each point of any window.
pub fn confirming_gives_the_preview(take studio: Studio, window: Area, point: Point) -> Bool {
  claim result

  spec mode = studio.mode
  (outlook, preview) = (studio.outlook(), studio.preview(window))
  spec shown = preview.draft_for_proofs()
  studio.apply(:confirm) catch _ {}
  work = studio.workspace.artwork
  if outlook != (Outlook { canvas: work.canvas(), pen: studio.workspace.pen }) { return false }
  if not window.has(point) { return true }
  if not work.canvas().has(point) { return preview.seen_at(point) is none }
  prove if mode is :floating(_) { artwork.agree_at(shown.layers, work.layers, point) }
  prove if mode is :shaping(_, _) { artwork.agree_at(shown.layers, work.layers, point) }
  proof artwork.same_cells_look_alike(shown, work, point)
  preview.seen_at(point) == work.seen_at(point)
}

// Flags and the size limit aside, bringing in an export gives back each of its cells, with no
// warning. It's refused only if they're all blank.
pub fn an_export_comes_back(picture: Grid, point: Point) -> Bool {
  require picture.width <= 1000 and picture.height <= 1000
  require every row in picture.rows {
    every cell in row.value { is_typable(cell.glyph) }
  }

  claim result

  text = export.colored_text(picture)
  imported = text_reader.read(text) catch _ { return picture.at(point) == blank }
  imported.picture.at(point) == picture.at(point) and imported.inexact_line is none
}

// After any run of actions, undo goes back through every version of the artwork, and redo then goes
// forward through them again.
pub fn undo_and_redo_retrace_every_change(take studio: Studio, actions: [Action]) -> Bool {
  claim succeeds and result

  spec base = studio.undoable().size
  var versions: List<Artwork> = [studio.workspace.artwork]
  for action in actions {
    invariant is_at(studio, base, versions, versions.size - 1)

    if action is :undo | :redo { continue }
    studio.apply(action) catch _ {}
    if studio.workspace.artwork != versions.last() { versions.push(studio.workspace.artwork) }
  }

  studio.apply(:cancel)  // There's no undo while a selection floats.
  for i in reverse 1..versions.size {
    invariant studio.mode is :pen_up and is_at(studio, base, versions, i - 1)

    studio.apply(:undo)
    if studio.workspace.artwork != versions[i - 1] { return false }
  }

  for i in 1..versions.size {
    invariant studio.mode is :pen_up and is_at(studio, base, versions, i - 1)

    studio.apply(:redo)
    if studio.workspace.artwork != versions[i] { return false }
  }

  true
}

// Whether the studio shows one of these versions, with the earlier ones ready to undo and the later
// ones ready to redo. Its history has `base` steps from before the first.
spec fn is_at(studio: Studio, base: Int, versions: [Artwork], current: Int) -> Bool {
  (past, future) = (studio.undoable(), studio.redoable())
  0 <= current < versions.size
    and base >= 0
    and studio.workspace.artwork == versions[current]
    and past.size == base + current
    and future.size >= versions.size - 1 - current
    and (every i in 0..current { past[base + i].artwork == versions[i] })
    and every i in current + 1..versions.size {
      future[future.size + current - i].artwork == versions[i]
    }
}
