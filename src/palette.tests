import ./helpers/screens { xterm_colors }

// Tries every color, in the tests' own list of them.
fn nearest_by_search(color: Rgb) -> Int {
  wanted = [Int(color.red), Int(color.green), Int(color.blue)]
  distances = xterm_colors[16..].map(known => [0, 1, 2].sum(i => (known[i] - wanted[i]).pow(2)))
  16 + (distances.find(distances.min() else panic("there are colors")) else panic("it's there"))
}

test "the lowest color wins a tie" {
  expect Rgb { red: 115, green: 0, blue: 0 }.nearest() == 52
  expect Rgb { red: 13, green: 13, blue: 13 }.nearest() == 232
  expect Rgb { red: 4, green: 4, blue: 4 }.nearest() == 16
}

test "each of colors 16 to 255 is nearest to itself" {
  for index in 16..=255 {
    [red, green, blue] = xterm_colors[index]
    color = Rgb { red: u8(red), green: u8(green), blue: u8(blue) }
    expect color.nearest() == index and color.distance(u8(index)) == 0
  }
}

test "the nearest color is the one that a search finds" (color: Rgb) {
  almost_gray = Rgb { red: color.red, green: color.red, blue: color.red ^ (color.blue % 4) }
  for wanted in [color, almost_gray] { expect wanted.nearest() == nearest_by_search(wanted) }
}
