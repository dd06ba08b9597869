// Filling, picking up ink, and undoing whatever was painted.
import random
import system { FakeDisk }
import /test/key_codes { down, right }
import ../art_file
import ../artwork { Artwork }
import ../export
import ../helpers/player { Player, random_key }
import ../ink { Ink }

with Fs, Disk, FileInfo, FileControl = FakeDisk.new()

test "a box holds a fill in, until the fill stops comparing characters" {
  var player = Player(5, 3)
  player.press("r{right}{right}{down}{down}\r{right}")
  player.app.studio.ink.glyph = '~'
  expect player.press("f").text().contains("fill by char+fg+bg")
  expect player.canvas() == "███~~|█.█~~|███~~"
  expect player.press("12f").text().contains("fill by bg")
  expect player.canvas() == "~~~~~|~~~~~|~~~~~"
  expect player.press("3").text().contains("fill by nothing")
}

test "ink that's picked up has the character and both colors that are seen" {
  var player = Player(1, 1)
  player.app.studio.ink = Ink { glyph: ' ', background: 4 }
  player.press(" n")
  player.app.studio.ink = Ink { glyph: 'a', foreground: 1 }
  player.press(" n")
  player.app.studio.ink = Ink {}
  player.press("i")
  expect player.app.studio.ink == Ink { glyph: 'a', foreground: 1, background: 4 }
}

type ScreenLength = Int where 1 <= it <= 30

test "no run of keys, on a screen of any size, panics or does what undo can't take back" (
  seed: u64,
  columns: ScreenLength,
  rows: ScreenLength,
) {
  var player = Player(6, 4), rng = random.new(seed)
  player.session.resize((columns, rows))
  for _ in 0..100 { player.press(random_key(edit rng)) }
  player.app.studio.apply(:cancel)
  loop {
    player.app.studio.apply(:undo) catch :nothing_to_undo { break }
  }

  expect player.app.studio.workspace.artwork == Artwork(6, 4)
}

test "a new ink starts on the cell that a lowered pen leaves" {
  var player = Player(6, 1)
  player.press("d{right}{right}c{right}{right}\r{right}dw")
  expect export.colored_text(art_file.load("art").flattened()) == "██\x1b[31m██\x1b[0m\n"
}
