import unicode
import ./cell { is_glyph }
import ./helpers/pictures { picture, sketch }

test "a flip swaps slashes, brackets and corners for their partners" {
  stamp = picture(`╔(/a|╰[{<`)
  expect sketch(flipped(stamp, :left_right)) == `a\)╗|>}]╯`
  expect sketch(flipped(stamp, :top_bottom)) == `╭[{<|╚(\a`
}

test "so are those that aren't in the chart, which can be typed or pasted" {
  stamp = picture("⎡⟦⦃\u{29f8}|⎝⸢◸┡")
  expect sketch(flipped(stamp, :left_right)) == "\u{29f9}⦄⟧⎤|┩◹⸣⎠"
  expect sketch(flipped(stamp, :top_bottom)) == "⎛⸤◺┢|⎣⟦⦃\u{29f9}"
}

test "a symmetric picture looks the same after either flip" {
  symmetric = picture(
    each(
      "┌┬┐|├┼┤|└┴┘",
      "┏┳┓|┣╋┫|┗┻┛",
      "╔╦╗|╠╬╣|╚╩╝",
      "╒╤╕|╞╪╡|╘╧╛",
      "╓╥╖|╟╫╢|╙╨╜",
      "┍┯┑|┝┿┥|┕┷┙",
      "┎┰┒|┠╂┨|┖┸┚",
      "╭╮|╰╯",
      `/\|\/`,
      "\u{2571}\u{2572}|\u{2572}\u{2571}",
      "▛▀▜|▌.▐|▙▄▟",
      "▗▖|▝▘",
      "▞▚|▚▞",
      "◢▲◣|◀.▶|◥▼◤",
      "↖↑↗|←.→|↙↓↘",
    )
  )
  expect flipped(symmetric, each(Flip.all)) == symmetric
}

test "colors move with their characters" {
  var stamp = Grid(2, 1)
  stamp.set(Point(0, 0), Cell('(', 1, 2))
  expect flipped(stamp, :left_right).at(Point(1, 0)) == Cell(')', 1, 2)
}

fn partner_of(glyph: Glyph, flip: Flip) -> Glyph {
  flipped(Grid.filled_by(1, 1, _ => Cell(glyph, none, none)), flip).at(Point(0, 0)).glyph
}

fn every_glyph() -> List<Char> {
  List.filled_by(0x10000, code => u32(code)).filter_map(Char.of).filter(is_glyph)
}

// Unicode counts these as brackets, but has no mirror image of them.
const without_mirror_image = "‚„⹂｢｣"

test "every opening bracket in Unicode flips to a closing one, and back" {
  for glyph in every_glyph() {
    if without_mirror_image.contains("{glyph}") { continue }
    kind = unicode.category(partner_of(glyph, :left_right))
    expect (unicode.category(glyph) is :open_punctuation) == (kind is :close_punctuation)
  }
}

// Each line-drawing character, and its left, right, upper and lower arms, from its name in Unicode.
// An arm is light, heavy, double or an arc.
const arms = """
  ─ll.. ━hh.. │..ll ┃..hh ┌.l.l ┍.h.l ┎.l.h ┏.h.h ┐l..l ┑h..l ┒l..h ┓h..h └.ll. ┕.hl. ┖.lh.
  ┗.hh. ┘l.l. ┙h.l. ┚l.h. ┛h.h. ├.lll ┝.hll ┞.lhl ┟.llh ┠.lhh ┡.hhl ┢.hlh ┣.hhh ┤l.ll ┥h.ll
  ┦l.hl ┧l.lh ┨l.hh ┩h.hl ┪h.lh ┫h.hh ┬ll.l ┭hl.l ┮lh.l ┯hh.l ┰ll.h ┱hl.h ┲lh.h ┳hh.h ┴lll.
  ┵hll. ┶lhl. ┷hhl. ┸llh. ┹hlh. ┺lhh. ┻hhh. ┼llll ┽hlll ┾lhll ┿hhll ╀llhl ╁lllh ╂llhh ╃hlhl
  ╄lhhl ╅hllh ╆lhlh ╇hhhl ╈hhlh ╉hlhh ╊lhhh ╋hhhh ═dd.. ║..dd ╒.d.l ╓.l.d ╔.d.d ╕d..l ╖l..d
  ╗d..d ╘.dl. ╙.ld. ╚.dd. ╛d.l. ╜l.d. ╝d.d. ╞.dll ╟.ldd ╠.ddd ╡d.ll ╢l.dd ╣d.dd ╤dd.l ╥ll.d
  ╦dd.d ╧ddl. ╨lld. ╩ddd. ╪ddll ╫lldd ╬dddd ╭.a.a ╮a..a ╯a.a. ╰.aa. ╴l... ╵..l. ╶.l.. ╷...l
  ╸h... ╹..h. ╺.h.. ╻...h ╼lh.. ╽..lh ╾hl.. ╿..hl
  """

test "every line-drawing character flips to the one whose arms are its own, mirrored" {
  entries = arms.words().map(entry => entry.char_list())
  for entry in entries {
    [glyph, left, right, up, down] = entry else panic("an entry has four arms")
    expect entries.has([partner_of(glyph, :left_right), right, left, up, down])
    expect entries.has([partner_of(glyph, :top_bottom), left, right, down, up])
  }
}

// So a family of four corners can't be half listed, or muddled.
test "the two flips give the same character in either order" {
  for glyph in every_glyph() {
    expect partner_of(partner_of(glyph, :left_right), :top_bottom)
      == partner_of(partner_of(glyph, :top_bottom), :left_right)
  }
}
