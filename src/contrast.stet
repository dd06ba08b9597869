// Which of a terminal's colors can be told apart.
import ./cell { Color }
import ./palette { channels }

const black: u8 = 16
const white: u8 = 231

// Returns the foreground if it stands out from the background, and otherwise one that does.
pub fn distinct_foreground(foreground: Color, background: Color) -> Color {
  if not may_look_alike(foreground, background) { return foreground }
  background.map(index => if channels(index).sum() > 3 * 127 { black } else { white })
}

fn may_look_alike(foreground: Color, background: Color) -> Bool {
  match (foreground.map(channels), background.map(channels)) {
    (some(a), some(b)) => [0, 1, 2].all(i => (a[i] - b[i]).abs() < 64)

    // The terminal's usual colors aren't known, but one is likely near black and one near white.
    (some(known), none) | (none, some(known)) =>
      known.all(level => level <= 95) or known.all(level => level >= 160)
    (none, none) => false
  }
}

test "a foreground is replaced only if it could be mistaken for the background" {
  expect distinct_foreground(1, none) == 1 and distinct_foreground(11, 4) == 11
  expect distinct_foreground(none, 1) is none and distinct_foreground(none, none) is none
  expect distinct_foreground(1, 1) == white and distinct_foreground(none, 15) == black
  expect distinct_foreground(0, none) is none
}
