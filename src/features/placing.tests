// Moving a shape or a floating selection, and how it shows until it's confirmed.
import random
import system { FakeDisk }
import /test/key_codes { down, end, esc, home, left, page_down, page_up, right, to_far_corner, up }
import ../art_file
import ../cell { Cell }
import ../export
import ../geometry { Point }
import ../helpers/pictures { Sample, SampleColor, SampleGlyph, SampleLength, artwork_of }
import ../helpers/player { Player, rows_of_bars }
import ../helpers/viewer { Viewer }
import ../ink { Ink }

with Fs, Disk, FileInfo, FileControl = FakeDisk.new()

test "a line is shown while its end is being placed" {
  var player = Player(4, 1)
  expect player.press("l{right}{right}").text().lines()[1].starts_with("███ ·")
  expect player.press(esc).text().lines()[1].starts_with("    ·")
}

test "a floating selection goes flush against each edge" {
  (key, expected) = each(
    (home, "....|ab..|....|...."),
    (end, "....|..ab|....|...."),
    (page_up, ".ab.|....|....|...."),
    (page_down, "....|....|....|.ab."),
  )
  var player = Player(4, 4)
  player.press("{right}{down}tab{esc}{left}v{left}\r{key}\r")
  expect player.canvas() == expected
}

// Random keys seldom place anything that has colors, so the next tests start by doing that.
const moves: List<Text> = [right, right, down, down, left, up, home, end, page_down]

test "a shape that's being placed shows as it will be exported" (
  lower: Sample,
  upper: Sample,
  ink: (SampleGlyph, SampleColor, SampleColor),
  room_across: SampleLength,
  room_down: SampleLength,
  seed: u64,
) {
  var viewer =
    Viewer(artwork_of([lower.grid(), upper.grid()]), room_across, room_down + rows_of_bars)
  viewer.player.app.studio.ink = Ink {
    glyph: ink.0.glyph,
    foreground: ink.1.color,
    background: ink.2.color,
  }

  var rng = random.new(seed)
  choices = moves + ["l", "o", "O", "r", "R", "b", "m"]

  // On the lower layer, the upper one covers parts of the shape.
  viewer.press(if rng.below(2) == 0 { "l" } else { "[l" })
  for _ in 0..20 {
    expect viewer.player.app.studio.mode is :shaping(_, _)
    viewer.expect_export()
    viewer.press(choices[rng.below(choices.size)])
  }
}

// The keys that start something floating, from the top left of the canvas.
table Start | keys: Str {
  lifted    | "v{right}{right}{down}\r"
  copied    | "v{to_far_corner}c"
  stamp     | "s\r"
}

test "a floating selection or stamp shows as it will be exported" (
  lower: Sample,
  upper: Sample,
  stamp: Sample,
  start: Start,
  room_across: SampleLength,
  room_down: SampleLength,
  seed: u64,
) {
  var top = upper.grid()

  // An empty selection can't be lifted.
  if top.at(Point(0, 0)) == cell.blank { top.set(Point(0, 0), Cell(' ', none, 4)) }
  artwork = artwork_of([lower.grid(), top], stamps: [stamp.grid()])
  var viewer = Viewer(artwork, room_across, room_down + rows_of_bars), rng = random.new(seed)
  choices = moves + ["h", "v", "c", "[", "]", " "]
  viewer.press(start.keys)
  for _ in 0..20 {
    expect viewer.player.app.studio.mode is :floating(_)
    viewer.expect_export()
    viewer.press(choices[rng.below(choices.size)])
  }
}

test "the screen follows a selection to the far edge, and it's dropped there" {
  var player = Player(200, 1)
  expect player.press("tab{esc}{home}v{right}\r{end}").text().lines()[1] == " ".repeat(78) + "ab"
  player.press("\rw")
  expect export.colored_text(art_file.load("art").flattened()) == " ".repeat(198) + "ab\n"
}
