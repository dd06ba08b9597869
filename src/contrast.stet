// Which of a terminal's colors can be told apart.
import ./cell { Color }

const black: u8 = 16
const white: u8 = 231

// Returns the foreground if it stands out from the background, and otherwise one that does.
pub fn distinct_foreground(foreground: Color, background: Color) -> Color {
  if not may_look_alike(foreground, background) { return foreground }
  background.map(index => if channels(index).sum() > 3 * 127 { black } else { white })
}

fn may_look_alike(foreground: Color, background: Color) -> Bool {
  match (foreground.map(channels), background.map(channels)) {
    (some(a), some(b)) => [0, 1, 2].all(i => (a[i] - b[i]).abs() < 64)

    // The terminal's usual colors aren't known, but one is likely near black and one near white.
    (some(known), none) | (none, some(known)) =>
      known.all(level => level <= 95) or known.all(level => level >= 160)
    (none, none) => false
  }
}

// A color's red, green and blue, from 0 to 255. Terminals differ on the first 16, and these are
// xterm's.
fn channels(index: u8) -> [Int; 3] {
  n = Int(index)
  match n {
    4 => [0, 0, 238]
    7 => [229; 3]
    8 => [127; 3]
    12 => [92, 92, 255]
    0..=15 => {
      level = if n < 8 { 205 } else { 255 }
      [n % 2 * level, n / 2 % 2 * level, n / 4 % 2 * level]
    }
    16..=231 => {
      (levels, in_cube) = ([0, 95, 135, 175, 215, 255], n - 16)
      [levels[in_cube / 36], levels[in_cube / 6 % 6], levels[in_cube % 6]]
    }
    else => [8 + 10 * (n - 232); 3]
  }
}

test "a foreground is replaced only if it could be mistaken for the background" {
  expect distinct_foreground(1, none) == 1 and distinct_foreground(11, 4) == 11
  expect distinct_foreground(none, 1) is none and distinct_foreground(none, none) is none
  expect distinct_foreground(1, 1) == white and distinct_foreground(none, 15) == black
  expect distinct_foreground(0, none) is none
}
