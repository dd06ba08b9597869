// These tests type keys into the view, with no terminal.
import io
import random
import system { FakeDisk }
import /test/key_codes { down, end, esc, home, left, page_down, page_up, right, to_far_corner, up }
import ./art_file
import ./artwork { Artwork }
import ./cell { Cell, Color, Glyph }
import ./geometry { Point }
import ./grid { Grid }
import ./helpers/pictures { Sample, SampleColor, SampleGlyph, SampleLength, artwork_of, sketch }
import ./helpers/player { Player, random_key, rows_of_bars }
import ./helpers/screens { Theme }
import ./helpers/viewer { Viewer, as_exported, stamp_area }
import ./ink { Ink }

with Fs, Disk, FileInfo, FileControl = FakeDisk.new()

test "the screen shows the canvas, the pen and the keys" {
  var player = Player(4, 2)
  screen = player.press("d{right}{down}")
  rows = screen.text().lines().map(row => Text(row))
  expect rows[0].contains("Pen down") and rows[0].contains("2,2 of 4×2")
  expect rows[1].starts_with("██  ·") and rows[2].starts_with(" █  ·")
  expect rows[22].contains("space paint") and screen.cursor == (1, 2)
}

test "a large canvas scrolls to follow the pen" {
  var player = Player(200, 50)
  screen = player.press("{to_far_corner} ")
  expect screen.cursor == (79, 20) and screen.text().lines()[20].ends_with("█")
}

test "a refusal is shown until the next key" {
  var player = Player(2, 1)
  expect player.press("u").text().contains("nothing to undo")
  expect not player.press(" ").text().contains("nothing to undo")
  expect player.canvas() == "█."
}

test "a long name or a narrow screen doesn't hide why a save wasn't exported" {
  name = each("art", "w".repeat(200))
  io.make_folders("./{name}.ans")
  var player = Player {
    app: App(art_file.path_named(name), Artwork(2, 1), auto_exports: true),
    session: ui.Session.new((each(20, 40, 80), 30)),  // The longest message takes 24 rows.
  }

  shown = player.press(" qy").text().words().list().join("")
  expect shown.ends_with("Saved{name}Couldn'texport\"{name}.ans\":it'safolder")
  expect player.press("x").text().lines()[28].contains("all keys")
}

test "a box holds a fill in, until the fill stops comparing characters" {
  var player = Player(5, 3)
  player.press("r{right}{right}{down}{down}\r{right}")
  player.app.studio.ink.glyph = '~'
  expect player.press("f").text().contains("fill by char+fg+bg")
  expect player.canvas() == "███~~|█.█~~|███~~"
  expect player.press("12f").text().contains("fill by bg")
  expect player.canvas() == "~~~~~|~~~~~|~~~~~"
  expect player.press("3").text().contains("fill by nothing")
}

test "a line is shown while its end is being placed" {
  var player = Player(4, 1)
  expect player.press("l{right}{right}").text().lines()[1].starts_with("███ ·")
  expect player.press(esc).text().lines()[1].starts_with("    ·")
}

test "a stamp is kept, chosen from the shelf and flipped, and stays on the shelf as it was" {
  var player = Player(6, 2)
  player.press("t(/{esc}{home}vsv{right}s")
  expect player.press("{down}s{down}").text().contains("2. 2×1")
  player.press("\r {end}h\r")
  expect player.canvas() == `(/....|(/..\)`
  expect player.app.studio.workspace.artwork.stamps.map(sketch).join(" ") == "( (/"
}

test "each flip key flips its own way" {
  (key, expected) = each(("h", `\)|b╗`), ("v", `╚b|(\`))
  var player = Player(2, 2)
  player.press("t(/\r╔b{esc}v{up}{left}\r{key}\r")
  expect player.canvas() == expected
}

test "a floating selection goes flush against each edge" {
  (key, expected) = each(
    (home, "....|ab..|....|...."),
    (end, "....|..ab|....|...."),
    (page_up, ".ab.|....|....|...."),
    (page_down, "....|....|....|.ab."),
  )
  var player = Player(4, 4)
  player.press("{right}{down}tab{esc}{left}v{left}\r{key}\r")
  expect player.canvas() == expected
}

test "ink that's picked up has the character and both colors that are seen" {
  var player = Player(1, 1)
  player.app.studio.ink = Ink { glyph: ' ', background: 4 }
  player.press(" n")
  player.app.studio.ink = Ink { glyph: 'a', foreground: 1 }
  player.press(" n")
  player.app.studio.ink = Ink {}
  player.press("i")
  expect player.app.studio.ink == Ink { glyph: 'a', foreground: 1, background: 4 }
}

test "the last stamp can be deleted, and undo brings it back" {
  var player = Player(2, 1)
  expect player.press(" vssx").text().contains("no stamps yet")
  expect player.press("{esc}us").text().contains("1. 1×1")
}

type ScreenLength = Int where 1 <= it <= 30

test "no run of keys, on a screen of any size, panics or does what undo can't take back" (
  seed: u64,
  columns: ScreenLength,
  rows: ScreenLength,
) {
  var player = Player(6, 4), rng = random.new(seed)
  player.session.resize((columns, rows))
  for _ in 0..100 { player.press(random_key(edit rng)) }
  player.app.studio.apply(:cancel)
  loop {
    player.app.studio.apply(:undo) catch :nothing_to_undo { break }
  }

  expect player.app.studio.workspace.artwork == Artwork(6, 4)
}

test "a terminal shows what the export prints, and marks just the selected cells" (
  sample: Sample,
  room_across: SampleLength,
  room_down: SampleLength,
  seed: u64,
) {
  var viewer = Viewer(artwork_of([sample.grid()]), room_across, room_down + rows_of_bars)
  var rng = random.new(seed)
  for step in 0..60 {
    // Random keys would mostly stay in a dialog or a shape, so this often leaves it.
    viewer.press(if step % 6 == 0 { esc } else { random_key(edit rng) })
    if viewer.player.app.dialog is none { viewer.expect_export() }
  }
}

// Random keys seldom place anything that has colors, so the next tests start by doing that.
const moves: List<Text> = [right, right, down, down, left, up, home, end, page_down]

test "a shape that's being placed shows as it will be exported" (
  lower: Sample,
  upper: Sample,
  ink: (SampleGlyph, SampleColor, SampleColor),
  room_across: SampleLength,
  room_down: SampleLength,
  seed: u64,
) {
  var viewer =
    Viewer(artwork_of([lower.grid(), upper.grid()]), room_across, room_down + rows_of_bars)
  viewer.player.app.studio.ink = Ink {
    glyph: ink.0.glyph,
    foreground: ink.1.color,
    background: ink.2.color,
  }

  var rng = random.new(seed)
  choices = moves + ["l", "o", "O", "r", "R", "b", "m"]

  // On the lower layer, the upper one covers parts of the shape.
  viewer.press(if rng.below(2) == 0 { "l" } else { "[l" })
  for _ in 0..20 {
    expect viewer.player.app.studio.mode is :shaping(_, _)
    viewer.expect_export()
    viewer.press(choices[rng.below(choices.size)])
  }
}

// The keys that start something floating, from the top left of the canvas.
table Start | keys: Str {
  lifted    | "v{right}{right}{down}\r"
  copied    | "v{to_far_corner}c"
  stamp     | "s\r"
}

test "a floating selection or stamp shows as it will be exported" (
  lower: Sample,
  upper: Sample,
  stamp: Sample,
  start: Start,
  room_across: SampleLength,
  room_down: SampleLength,
  seed: u64,
) {
  var top = upper.grid()

  // An empty selection can't be lifted.
  if top.at(Point(0, 0)) == cell.blank { top.set(Point(0, 0), Cell(' ', none, 4)) }
  artwork = artwork_of([lower.grid(), top], stamps: [stamp.grid()])
  var viewer = Viewer(artwork, room_across, room_down + rows_of_bars), rng = random.new(seed)
  choices = moves + ["h", "v", "c", "[", "]", " "]
  viewer.press(start.keys)
  for _ in 0..20 {
    expect viewer.player.app.studio.mode is :floating(_)
    viewer.expect_export()
    viewer.press(choices[rng.below(choices.size)])
  }
}

test "the shelf shows each stamp as it would be exported, and nothing of the canvas behind it" (
  first: Sample,
  second: Sample,
) {
  stamps = [first.grid(), second.grid()]
  var viewer =
    Viewer(artwork_of([Grid.filled_by(80, 20, _ => Cell('x', 2, 3))], stamps: stamps), 80, 24)
  for (key, chosen) in [("s", 0), (down, 1), (up, 0)] {
    viewer.press(key)
    spots = screens.spots(viewer.terminal.frame(0))
    printed = as_exported(stamps[chosen])
    for point in stamp_area.points() {
      spot = spots[point.y][point.x]
      expect not spot.style.reverse and spot.cell() == printed.at(point.minus(stamp_area.corner))
    }
  }
}

test "a selected cell is marked even if reverse video alone wouldn't change its look" {
  var player = Player(1, 1)
  player.app.studio.ink = each(
    Ink { glyph: ' ', background: 15 },
    Ink { glyph: '█', foreground: 1, background: 1 },
    Ink { glyph: 'a', foreground: 0 },
    Ink { glyph: '▒' },
  )

  plain = screens.spots(player.press(" "))[1][0]
  selected = screens.spots(player.press("v"))[1][0]
  expect not selected.looks_like(plain, :dark)
}

test "selecting a cell changes how it looks, in any two colors, on dark and light terminals" {
  glyph: Glyph = each(' ', 'a', '░', '▒', '▓', '█')
  colors: List<Color> = List.filled_by(257, i => u8.of(i))  // The last is none.
  grid = Grid.filled_by(257, 257, point => Cell(glyph, colors[point.x], colors[point.y]))
  var player = Player.with_picture(grid, (257, 257 + rows_of_bars))
  plain = screens.spots(player.press(""))
  selected = screens.spots(player.press("v{to_far_corner}"))
  for point in player.app.studio.workspace.artwork.canvas().points() {
    (before, after) = (plain[point.y + 1][point.x], selected[point.y + 1][point.x])
    for theme in Theme.all { expect not after.looks_like(before, theme) }
  }
}
