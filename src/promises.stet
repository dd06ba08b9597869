// The rules that take several actions to state. Each function does what a user would do, and is
// proved to return true for every studio. The program never calls them.
import ./geometry { Point }
import ./grid
import ./mirror { Flip }
import ./studio { Studio }

// Whatever floats is back as it was, and where it was, after two flips in the same direction.
pub fn two_flips_restore_what_floats(take studio: Studio, flip: Flip) -> Bool {
  claim succeeds and result

  :floating(held) = copy studio.mode else return true
  artwork = copy studio.workspace.artwork
  studio.apply(:flip(flip))
  studio.apply(:flip(flip))
  proof mirror.flipping_twice_restores(held.picture, flip)
  studio.mode == :floating(held) and studio.workspace.artwork == artwork
}

// Nothing is lost or altered on the way up and down.
pub fn dropping_where_lifted_changes_nothing(take studio: Studio) -> Bool {
  claim result

  if studio.mode is not :selecting(_) { return true }
  artwork = copy studio.workspace.artwork
  studio.apply(:lift) catch _ { return true }
  studio.apply(:confirm) catch _ { return true }
  prove every i, layer in studio.workspace.artwork.layers {
    layer.grid == artwork.layers[i].grid
  } by {
    prove every point: Point { layer.grid.at(point) == artwork.layers[i].grid.at(point) }
    grid.same_cells_are_equal(layer.grid, artwork.layers[i].grid)
  }

  studio.workspace.artwork == artwork
}
