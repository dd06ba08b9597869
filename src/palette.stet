// What a terminal's 256 indexed colors look like.

// Colors 16 to 231 are every mix of these levels of red, green and blue. The rest are grays.
const levels = [0, 95, 135, 175, 215, 255]

// A color's red, green and blue, from 0 to 255. Terminals differ on the first 16, and these are
// xterm's.
pub fn channels(index: u8) -> [Int; 3] {
  n = Int(index)
  match n {
    4 => [0, 0, 238]
    7 => [229; 3]
    8 => [127; 3]
    12 => [92, 92, 255]
    0..=15 => {
      level = if n < 8 { 205 } else { 255 }
      [n % 2 * level, n / 2 % 2 * level, n / 4 % 2 * level]
    }
    16..=231 => {
      in_cube = n - 16
      [levels[in_cube / 36], levels[in_cube / 6 % 6], levels[in_cube % 6]]
    }
    else => [8 + 10 * (n - 232); 3]
  }
}

pub data Rgb { red: u8, green: u8, blue: u8 }

// The sum of the squared differences between this and an indexed color.
pub fn Rgb.distance(self, index: u8) -> Int {
  [r, g, b] = channels(index)
  (red, green, blue) = (r - @red, g - @green, b - @blue)
  red * red + green * green + blue * blue
}

// Whether one color is nearer to this than another, or as near and no higher in number.
spec fn Rgb.prefers(self, chosen: u8, other: u8) -> Bool {
  @distance(chosen) < @distance(other)
    or (@distance(chosen) == @distance(other) and chosen <= other)
}

// A text may ask millions of times, so this only compares the best mix with the best gray.
pub fn Rgb.nearest(self) -> u8 {
  claim result >= 16 and every other: u8 { other < 16 or @prefers(result, other) }

  (mix, gray) = (@nearest_mix(), @nearest_gray())
  if @distance(gray) < @distance(mix) { gray } else { mix }
}

fn Rgb.nearest_mix(self) -> u8 {
  claim 16 <= result <= 231
  claim every other in 16..232 { @prefers(result, u8(other)) }

  u8(16 + 36 * nearest_level(@red) + 6 * nearest_level(@green) + nearest_level(@blue))
}

// Returns a position in `levels`.
fn nearest_level(channel: u8) -> Int {
  claim 0 <= result < 6
  claim every i, level in levels {
    (best, other) = (levels[result] - channel, level - channel)
    best * best < other * other or (best * best == other * other and result <= i)
  }

  levels.find_min_by(level => (level - channel).abs()) else panic("there are levels")
}

// The grays are 8, 18 and so on up to 238, and the best is the one that's nearest to the mean.
fn Rgb.nearest_gray(self) -> u8 {
  claim result >= 232
  claim every other in 232..256 { @prefers(result, u8(other)) }

  u8(232 + ((Int(@red) + @green + @blue - 10) / 30).clamp(0, 23))
}
