// These tests type keys into the view, with no terminal.
import io
import random
import system { FakeDisk }
import /test/key_codes {
  backspace, down, end, esc, home, left, page_down, page_up, right, to_far_corner, up,
}
import ./art_file
import ./artwork { Artwork }
import ./cell { Cell, Color, Glyph }
import ./geometry { Point }
import ./grid { Grid }
import ./helpers/pictures { Sample, SampleColor, SampleGlyph, SampleLength, artwork_of, sketch }
import ./helpers/player { Player, random_key, rows_of_bars }
import ./helpers/screens { Theme }
import ./helpers/viewer { Viewer, as_exported, stamp_area }
import ./ink { Ink }

with Fs, Disk, FileInfo, FileControl = FakeDisk.new()

test "the screen shows the canvas, the pen and the keys" {
  var player = Player(4, 2)
  screen = player.press("d{right}{down}")
  rows = screen.text().lines().map(row => Text(row))
  expect rows[0].contains("Pen down") and rows[0].contains("2,2 of 4×2")
  expect rows[1].starts_with("██  ·") and rows[2].starts_with(" █  ·")
  expect rows[22].contains("space paint") and screen.cursor == (1, 2)
}

test "a large canvas scrolls to follow the pen" {
  var player = Player(200, 50)
  screen = player.press("{to_far_corner} ")
  expect screen.cursor == (79, 20) and screen.text().lines()[20].ends_with("█")
}

test "a refusal is shown until the next key" {
  var player = Player(2, 1)
  expect player.press("u").text().contains("nothing to undo")
  expect not player.press(" ").text().contains("nothing to undo")
  expect player.canvas() == "█."
}

test "a long name or a narrow screen doesn't hide why a save wasn't exported" {
  name = each("art", "w".repeat(200))
  io.make_folders("./{name}.ans")
  var player = Player {
    app: App(art_file.path_named(name), Artwork(2, 1), auto_exports: true),
    session: ui.Session.new((each(20, 40, 80), 30)),  // The longest message takes 24 rows.
  }

  shown = player.press(" qy").text().words().list().join("")
  expect shown.ends_with("Saved{name}Couldn'texport\"{name}.ans\":it'safolder")
  expect player.press("x").text().lines()[28].contains("all keys")
}

test "a box holds a fill in, until the fill stops comparing characters" {
  var player = Player(5, 3)
  player.press("r{right}{right}{down}{down}\r{right}")
  player.app.studio.ink.glyph = '~'
  expect player.press("f").text().contains("fill by char+fg+bg")
  expect player.canvas() == "███~~|█.█~~|███~~"
  expect player.press("12f").text().contains("fill by bg")
  expect player.canvas() == "~~~~~|~~~~~|~~~~~"
  expect player.press("3").text().contains("fill by nothing")
}

test "a line is shown while its end is being placed" {
  var player = Player(4, 1)
  expect player.press("l{right}{right}").text().lines()[1].starts_with("███ ·")
  expect player.press(esc).text().lines()[1].starts_with("    ·")
}

test "while typing, letters are text, and a new line starts under the first" {
  var player = Player(5, 2)
  player.press("{right}tq U\rén{backspace}x{esc} ")
  expect player.canvas() == ".q.U.|.éx█."
}

test "text that passes an edge is cut off" {
  var player = Player(3, 1)
  player.press("tabcde{backspace}\rz")
  expect player.canvas() == "abc"
}

test "a paste is one change, and is refused whole if a character wouldn't fit a cell" {
  var player = Player(2, 2)
  player.press("t")
  player.session.send_event(:paste(each("a漢", "a\x1b[2J", "a\t")))
  expect player.press("").text().contains("one column wide") and player.canvas() == "..|.."
  player.session.send_event(:paste("ab\r\ncd"))
  player.press(esc)
  expect player.canvas() == "ab|cd"
  player.press("u")
  expect player.canvas() == "..|.."
}

test "a stamp is kept, chosen from the shelf and flipped, and stays on the shelf as it was" {
  var player = Player(6, 2)
  player.press("t(/{esc}{home}vsv{right}s")
  expect player.press("{down}s{down}").text().contains("2. 2×1")
  player.press("\r {end}h\r")
  expect player.canvas() == `(/....|(/..\)`
  expect player.app.studio.workspace.artwork.stamps.map(sketch).join(" ") == "( (/"
}

test "each flip key flips its own way" {
  (key, expected) = each(("h", `\)|b╗`), ("v", `╚b|(\`))
  var player = Player(2, 2)
  player.press("t(/\r╔b{esc}v{up}{left}\r{key}\r")
  expect player.canvas() == expected
}

test "a floating selection goes flush against each edge" {
  (key, expected) = each(
    (home, "....|ab..|....|...."),
    (end, "....|..ab|....|...."),
    (page_up, ".ab.|....|....|...."),
    (page_down, "....|....|....|.ab."),
  )
  var player = Player(4, 4)
  player.press("{right}{down}tab{esc}{left}v{left}\r{key}\r")
  expect player.canvas() == expected
}

test "ink that's picked up has the character and both colors that are seen" {
  var player = Player(1, 1)
  player.app.studio.ink = Ink { glyph: ' ', background: 4 }
  player.press(" n")
  player.app.studio.ink = Ink { glyph: 'a', foreground: 1 }
  player.press(" n")
  player.app.studio.ink = Ink {}
  player.press("i")
  expect player.app.studio.ink == Ink { glyph: 'a', foreground: 1, background: 4 }
}

test "the last stamp can be deleted, and undo brings it back" {
  var player = Player(2, 1)
  expect player.press(" vssx").text().contains("no stamps yet")
  expect player.press("{esc}us").text().contains("1. 1×1")
}

test "layers are added, named, reordered and deleted" {
  var player = Player(2, 1)
  expect player.press("tab{esc}ntc{esc}NTitle\r").text().contains("Title (2/2)")
  expect player.canvas() == "ac" and player.press("]").text().contains("top layer")
  expect player.press("\{").text().contains("Title (1/2)") and player.canvas() == "ab"
  expect player.press("[").text().contains("bottom layer")
  expect player.press("]XX").text().contains("only layer") and player.canvas() == ".c"
}

test "a hidden layer isn't shown, and can't be painted on" {
  var player = Player(2, 1)
  expect player.press("ta{esc}h").text().contains("(1/1, hidden)") and player.canvas() == ".."
  expect player.press(each(" ", "d", "x", "f", "l", "t", "v"))
    .text()
    .contains("This layer is hidden")
  expect player.press("h").text().contains("Pen up") and player.canvas() == "a."
}

test "a lifted selection can be dropped on another layer, but not on a hidden one" {
  var player = Player(2, 1)
  expect player.press(" nhn[[v\r]\r").text().contains("This layer is hidden")
  expect player.canvas() == "█."
  player.press("]{right}\r")
  layers = player.app.studio.workspace.artwork.layers
  expect layers.map(layer => sketch(layer.grid)).join(" ") == ".. .. .█"
}

test "the ink's character and colors are chosen from charts" {
  var player = Player(2, 1)
  player.press("g{down}{right}\rc{right}{right}\r")
  expect player.press("C{down}{left}\r ").text().contains("│││ 1 on 51")
  player.press("{right}gq\rc{right}{esc} ")
  grid = player.app.studio.workspace.grid()
  expect grid.rows[0].value == [Cell('│', 1, 51), Cell('q', 1, 51)]
}

// The backgrounds of the two brackets that mark a swatch, if they're on the screen.
fn marked_swatch(screen: tui.Frame) -> (Color, Color)? {
  for row in screens.spots(screen) {
    for x in 1..row.size {
      if row[x - 1].glyph == '[' and row[x].glyph == ']' {
        return (row[x - 1].cell().background, row[x].cell().background)
      }
    }
  }

  none
}

test "the far end of a chart is in view on a narrow terminal" {
  var player = Player(1, 1)
  player.session.resize((each(60, 40), 24))
  expect marked_swatch(player.press("c{down}{left}")) == (some(51), some(51))
  expect player.press("{esc}g{left}").text().contains("[▞]")
}

type WideEnough = Int where 40 <= it <= 90
type TallEnough = Int where 3 <= it <= 24  // A dialog's border takes two rows.

test "from 40 columns up, a chart's choice is marked in view, and is what it is on any screen" (
  columns: WideEnough,
  rows: TallEnough,
  seed: u64,
) {
  var player = Player(1, 1), roomy = Player(1, 1), rng = random.new(seed)
  player.session.resize((columns, rows))
  arrows = [left, right, up, down]
  for chart in ["g", "c", "C"] {
    for step in 0..12 {
      typed = if step == 0 {
        Text(chart)
      } else {
        Text(arrows[rng.below(4)].repeat(1 + rng.below(9)))
      }

      screen = player.press(typed)
      roomy.press(typed)
      expect player.app.dialog == roomy.app.dialog
      some(:ink(cell_part, draft)) = player.app.dialog else panic("the chart has closed")
      match cell_part {
        :character => expect screen.text().contains("[{draft.glyph}]")
        :foreground => expect marked_swatch(screen) == (draft.foreground, draft.foreground)
        :background => expect marked_swatch(screen) == (draft.background, draft.background)
      }
    }

    player.press("\r")
    roomy.press("\r")
  }
}

test "the help shows every key on a small terminal, and keys don't paint through it" {
  var player = Player(1, 1)
  screen = player.press("? ").text()
  for binding in keys.bindings(:pen_up) { expect screen.contains("{binding.key} {binding.help}") }
  expect not player.press(esc).text().contains("Keys") and player.canvas() == "."
}

// Opens the help, and returns each screen that's seen on the way down to its end.
fn help_screens(columns: Int, rows: Int) -> List<Text> {
  var player = Player.with_picture(Grid(1, 1), (columns, rows))
  var seen: List<Text> = [player.press("?").text()]
  loop {
    screen = player.press(down).text()
    if screen == seen.last() { return seen }
    seen.push(screen)
  }
}

test "on a narrow terminal, the help's last keys can be read too" {
  seen = help_screens(each(40, 60), 24)
  for entry in ["3 fill by background", "I bring in a file", "z resize canvas"] {
    expect seen.any(screen => screen.contains(entry))
  }
}

test "from 40 columns up, all of the help can be read, with the down arrow if need be" (
  columns: WideEnough,
  rows: TallEnough,
) {
  // The hints below the dialog name some of the keys too, so just what's inside it counts.
  inside = help_screens(columns, rows).flat_map(
    screen => screen.lines().filter_map(row => row.cut_text("│").1.map(rest => Text(rest)))
  )
  for binding in keys.bindings(:pen_up) {
    expect inside.any(row => row.contains(" {binding.key} {binding.help} "))
  }

  for words in ["Arrows move", "pen.", "escape close"] {
    expect inside.any(row => row.contains(words))
  }
}

test "at 80 by 24, the help is in three columns, and doesn't scroll" {
  [screen] = help_screens(80, 24) else panic("it scrolled")
  rows = screen.lines()
  expect rows[2].starts_with("·╭ Keys ") and rows[21].starts_with(" ╰")
  expect rows[8]
    == "·│     d pen down/up           m next ink effect       3 fill by background   │·"
  expect rows[18]
    == "·│     v select                R solid box                                    │·"
}

test "a character that isn't in the chart can be pasted into it, if it fits a cell" {
  var player = Player(1, 1)
  player.press("g")
  player.session.send_event(:paste("♞"))
  player.press("漢\r ")
  expect player.canvas() == "♞"
}

type ScreenLength = Int where 1 <= it <= 30

test "no run of keys, on a screen of any size, panics or does what undo can't take back" (
  seed: u64,
  columns: ScreenLength,
  rows: ScreenLength,
) {
  var player = Player(6, 4), rng = random.new(seed)
  player.session.resize((columns, rows))
  for _ in 0..100 { player.press(random_key(edit rng)) }
  player.app.studio.apply(:cancel)
  loop {
    player.app.studio.apply(:undo) catch :nothing_to_undo { break }
  }

  expect player.app.studio.workspace.artwork == Artwork(6, 4)
}

test "a terminal shows what the export prints, and marks just the selected cells" (
  sample: Sample,
  room_across: SampleLength,
  room_down: SampleLength,
  seed: u64,
) {
  var viewer = Viewer(artwork_of([sample.grid()]), room_across, room_down + rows_of_bars)
  var rng = random.new(seed)
  for step in 0..60 {
    // Random keys would mostly stay in a dialog or a shape, so this often leaves it.
    viewer.press(if step % 6 == 0 { esc } else { random_key(edit rng) })
    if viewer.player.app.dialog is none { viewer.expect_export() }
  }
}

// Random keys seldom place anything that has colors, so the next tests start by doing that.
const moves: List<Text> = [right, right, down, down, left, up, home, end, page_down]

test "a shape that's being placed shows as it will be exported" (
  lower: Sample,
  upper: Sample,
  ink: (SampleGlyph, SampleColor, SampleColor),
  room_across: SampleLength,
  room_down: SampleLength,
  seed: u64,
) {
  var viewer =
    Viewer(artwork_of([lower.grid(), upper.grid()]), room_across, room_down + rows_of_bars)
  viewer.player.app.studio.ink = Ink {
    glyph: ink.0.glyph,
    foreground: ink.1.color,
    background: ink.2.color,
  }

  var rng = random.new(seed)
  choices = moves + ["l", "o", "O", "r", "R", "b", "m"]

  // On the lower layer, the upper one covers parts of the shape.
  viewer.press(if rng.below(2) == 0 { "l" } else { "[l" })
  for _ in 0..20 {
    expect viewer.player.app.studio.mode is :shaping(_, _)
    viewer.expect_export()
    viewer.press(choices[rng.below(choices.size)])
  }
}

// The keys that start something floating, from the top left of the canvas.
table Start | keys: Str {
  lifted    | "v{right}{right}{down}\r"
  copied    | "v{to_far_corner}c"
  stamp     | "s\r"
}

test "a floating selection or stamp shows as it will be exported" (
  lower: Sample,
  upper: Sample,
  stamp: Sample,
  start: Start,
  room_across: SampleLength,
  room_down: SampleLength,
  seed: u64,
) {
  var top = upper.grid()

  // An empty selection can't be lifted.
  if top.at(Point(0, 0)) == cell.blank { top.set(Point(0, 0), Cell(' ', none, 4)) }
  artwork = artwork_of([lower.grid(), top], stamps: [stamp.grid()])
  var viewer = Viewer(artwork, room_across, room_down + rows_of_bars), rng = random.new(seed)
  choices = moves + ["h", "v", "c", "[", "]", " "]
  viewer.press(start.keys)
  for _ in 0..20 {
    expect viewer.player.app.studio.mode is :floating(_)
    viewer.expect_export()
    viewer.press(choices[rng.below(choices.size)])
  }
}

test "the shelf shows each stamp as it would be exported, and nothing of the canvas behind it" (
  first: Sample,
  second: Sample,
) {
  stamps = [first.grid(), second.grid()]
  var viewer =
    Viewer(artwork_of([Grid.filled_by(80, 20, _ => Cell('x', 2, 3))], stamps: stamps), 80, 24)
  for (key, chosen) in [("s", 0), (down, 1), (up, 0)] {
    viewer.press(key)
    spots = screens.spots(viewer.terminal.frame(0))
    printed = as_exported(stamps[chosen])
    for point in stamp_area.points() {
      spot = spots[point.y][point.x]
      expect not spot.style.reverse and spot.cell() == printed.at(point.minus(stamp_area.corner))
    }
  }
}

test "a selected cell is marked even if reverse video alone wouldn't change its look" {
  var player = Player(1, 1)
  player.app.studio.ink = each(
    Ink { glyph: ' ', background: 15 },
    Ink { glyph: '█', foreground: 1, background: 1 },
    Ink { glyph: 'a', foreground: 0 },
    Ink { glyph: '▒' },
  )

  plain = screens.spots(player.press(" "))[1][0]
  selected = screens.spots(player.press("v"))[1][0]
  expect not selected.looks_like(plain, :dark)
}

test "selecting a cell changes how it looks, in any two colors, on dark and light terminals" {
  glyph: Glyph = each(' ', 'a', '░', '▒', '▓', '█')
  colors: List<Color> = List.filled_by(257, i => u8.of(i))  // The last is none.
  grid = Grid.filled_by(257, 257, point => Cell(glyph, colors[point.x], colors[point.y]))
  var player = Player.with_picture(grid, (257, 257 + rows_of_bars))
  plain = screens.spots(player.press(""))
  selected = screens.spots(player.press("v{to_far_corner}"))
  for point in player.app.studio.workspace.artwork.canvas().points() {
    (before, after) = (plain[point.y + 1][point.x], selected[point.y + 1][point.x])
    for theme in Theme.all { expect not after.looks_like(before, theme) }
  }
}
