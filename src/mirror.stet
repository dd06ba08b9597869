// Flipping a picture, and the characters in it.
import ./cell { Cell, Glyph }
import ./geometry { Point }
import ./grid { Grid }

pub type Flip = left_right | top_bottom

// Mirror partners, side by side: the first with the second, the third with the fourth, and so on. A
// character that had two partners couldn't be flipped back, so none may be listed twice.
type Partners { glyphs: List<Glyph> }
  where glyphs.size % 2 == 0,
    not glyphs.has(' '),
    every i in 0..glyphs.size {
      every j in 0..i { glyphs[i] != glyphs[j] }
    }

// Reads pairs that have whitespace between them.
fn Partners.new(pairs: Str) -> Partners {
  var glyphs = List<Glyph>()
  for pair in pairs.words() {
    [first, second] = pair.char_list() else panic("{pair} isn't a pair")
    glyphs.push(first)
    glyphs.push(second)
  }

  Partners { glyphs }
}

const left_right_partners = Partners("""
  /\\ () [] \{} <> `´ «» ‹› ⟨⟩ ≤≥ ⌐¬ \u{2571}\u{2572}
  ┌┐ └┘ ├┤ ╭╮ ╰╯ ╴╶ ┏┓ ┗┛ ┣┫ ╸╺ ┍┑ ┕┙ ┎┒ ┖┚ ┝┥ ┠┨
  ╔╗ ╚╝ ╠╣ ╒╕ ╘╛ ╞╡ ╓╖ ╙╜ ╟╢ ⌜⌝ ⌞⌟ ⌈⌉ ⌊⌋
  ▌▐ ▏▕ ▘▝ ▖▗ ▛▜ ▙▟ ◤◥ ◣◢ ◀▶ ◄► ◁▷ ◐◑ ◜◝ ◟◞ ←→ ↖↗ ↙↘ ▚▞
  ┞┦ ┟┧ ┡┩ ┢┪ ┭┮ ┱┲ ┵┶ ┹┺ ┽┾ ╃╄ ╅╆ ╉╊ ╼╾ ◸◹ ◺◿ ◰◳ ◱◲ ◴◷ ◵◶
  ⎛⎞ ⎜⎟ ⎝⎠ ⎡⎤ ⎢⎥ ⎣⎦ ⎧⎫ ⎨⎬ ⎩⎭ ⎰⎱ ⸢⸣ ⸤⸥ ⦍⦐ ⦏⦎ ⹙⹚ ⹛⹜
  ⁅⁆ ⁽⁾ ₍₎ ❨❩ ❪❫ ❬❭ ❮❯ ❰❱ ❲❳ \u{2774}\u{2775} ⟅⟆ ⟦⟧ ⟪⟫ ⟬⟭ ⟮⟯
  ⦃⦄ ⦅⦆ ⦇⦈ ⦉⦊ ⦋⦌ ⦑⦒ ⦓⦔ ⦕⦖ ⦗⦘ ⧘⧙ ⧚⧛ ⧼⧽ ⸦⸧ ⸨⸩ ⹕⹖ ⹗⹘
  ⸂⸃ ⸄⸅ ⸉⸊ ⸌⸍ ⸜⸝ ༺༻ ༼༽ ᚛᚜ ﴾﴿
  \u{27cb}\u{27cd} \u{29f8}\u{29f9} \u{2215}\u{29f5}
  """)

const top_bottom_partners = Partners("""
  /\\ _‾ ∧∨ ∩∪ \u{2571}\u{2572}
  ┌└ ┐┘ ┬┴ ╭╰ ╮╯ ╵╷ ┏┗ ┓┛ ┳┻ ╹╻ ┍┕ ┑┙ ┎┖ ┒┚ ┯┷ ┰┸
  ╔╚ ╗╝ ╦╩ ╒╘ ╕╛ ╤╧ ╓╙ ╖╜ ╥╨ ⌜⌞ ⌝⌟ ⌈⌊ ⌉⌋
  ▀▄ ▔▁ ▘▖ ▝▗ ▛▙ ▜▟ ◤◣ ◥◢ ▲▼ △▽ ◓◒ ◜◟ ◝◞ ↑↓ ↖↙ ↗↘ ▚▞
  ┞┟ ┦┧ ┡┢ ┩┪ ┭┵ ┮┶ ┱┹ ┲┺ ╀╁ ╃╅ ╄╆ ╇╈ ╽╿ ◸◺ ◹◿ ◰◱ ◳◲ ◴◵ ◷◶
  ⎛⎝ ⎞⎠ ⎡⎣ ⎤⎦ ⎧⎩ ⎫⎭ ⎰⎱ ⸢⸤ ⸣⸥ ⦍⦏ ⦐⦎ ⹙⹛ ⹚⹜ ⎴⎵ ⏜⏝ ⏞⏟ ⏠⏡
  \u{27cb}\u{27cd} \u{29f8}\u{29f9} \u{2215}\u{29f5}
  """)

// A character with no partner stays as it is.
fn Partners.partner(self, glyph: Glyph) -> Glyph {
  at = @glyphs.find(glyph) else return glyph
  @glyphs[if at % 2 == 0 { at + 1 } else { at - 1 }]
}

fn Partners.mirrored(self, cell: Cell) -> Cell { Cell { ..cell, glyph: @partner(cell.glyph) } }

spec fn Partners.are_mirrored(self, a: Cell, b: Cell) -> Bool {
  a.foreground == b.foreground
    and a.background == b.background
    and if @glyphs.find(a.glyph) is some(at) {
      @glyphs.find(b.glyph) is some(other) and other != at and other / 2 == at / 2
    } else {
      b.glyph == a.glyph
    }
}

fn Flip.mirrored(self, cell: Cell) -> Cell {
  match self {
    :left_right => left_right_partners.mirrored(cell)
    :top_bottom => top_bottom_partners.mirrored(cell)
  }
}

fn Flip.opposite(self, grid: Grid, point: Point) -> Point {
  match self {
    :left_right => Point(grid.width - 1 - point.x, point.y)
    :top_bottom => Point(point.x, grid.height - 1 - point.y)
  }
}

pub fn flipped(grid: Grid, flip: Flip) -> Grid {
  claim result.width == grid.width and result.height == grid.height

  // Each cell crosses to the other side with its colors, and its character becomes its partner.
  claim every point: Point {
    if grid.has(point) {
      match flip {
        :left_right => left_right_partners.are_mirrored(
          grid.at(point),
          result.at(Point(grid.width - 1 - point.x, point.y)),
        )
        :top_bottom => top_bottom_partners.are_mirrored(
          grid.at(point),
          result.at(Point(point.x, grid.height - 1 - point.y)),
        )
      }
    }
  }

  Grid.filled_by(
    grid.width,
    grid.height,
    point => flip.mirrored(grid.at(flip.opposite(grid, point))),
  )
}

pub proof fn flipping_twice_restores(grid: Grid, flip: Flip) {
  claim flipped(flipped(grid, flip), flip) == grid
}
