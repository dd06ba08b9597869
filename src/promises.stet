// The rules that take several actions to state. Each function does what a user would do, and is
// proved to return true for every studio. The program never calls them.
import ./mirror { Flip }
import ./studio { Studio }

// Whatever floats is back as it was, and where it was, after two flips in the same direction.
pub fn two_flips_restore_what_floats(take studio: Studio, flip: Flip) -> Bool {
  claim succeeds and result

  :floating(held) = copy studio.mode else return true
  artwork = copy studio.workspace.artwork
  studio.apply(:flip(flip))
  studio.apply(:flip(flip))
  proof mirror.flipping_twice_restores(held.picture, flip)
  studio.mode == :floating(held) and studio.workspace.artwork == artwork
}
