import ./pictures { Sample, picture, sketch }

test "a flip swaps slashes, brackets and corners for their partners" {
  stamp = picture(`╔(/a|╰[{<`)
  expect sketch(flipped(stamp, :left_right)) == `a\)╗|>}]╯`
  expect sketch(flipped(stamp, :top_bottom)) == `╭[{<|╚(\a`
}

test "so are those that aren't in the chart, which can be typed or pasted" {
  stamp = picture("⎡⟦⦃\u{29f8}|⎝⸢◸┡")
  expect sketch(flipped(stamp, :left_right)) == "\u{29f9}⦄⟧⎤|┩◹⸣⎠"
  expect sketch(flipped(stamp, :top_bottom)) == "⎛⸤◺┢|⎣⟦⦃\u{29f9}"
}

test "a symmetric picture looks the same after either flip" {
  symmetric = picture(
    each(
      "┌┬┐|├┼┤|└┴┘",
      "┏┳┓|┣╋┫|┗┻┛",
      "╔╦╗|╠╬╣|╚╩╝",
      "╒╤╕|╞╪╡|╘╧╛",
      "╓╥╖|╟╫╢|╙╨╜",
      "┍┯┑|┝┿┥|┕┷┙",
      "┎┰┒|┠╂┨|┖┸┚",
      "╭╮|╰╯",
      `/\|\/`,
      "\u{2571}\u{2572}|\u{2572}\u{2571}",
      "▛▀▜|▌.▐|▙▄▟",
      "▗▖|▝▘",
      "▞▚|▚▞",
      "◢▲◣|◀.▶|◥▼◤",
      "↖↑↗|←.→|↙↓↘",
    )
  )
  expect flipped(symmetric, each(Flip.all)) == symmetric
}

test "colors move with their characters" {
  var stamp = Grid(2, 1)
  stamp.set(Point(0, 0), Cell('(', 1, 2))
  expect flipped(stamp, :left_right).at(Point(1, 0)) == Cell(')', 1, 2)
}
