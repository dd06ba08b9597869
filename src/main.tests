// These tests run the real main on a simulated machine, with a terminal and a disk.
import bytes
import extra/tui
import server/scenarios {
  HostProcess, becomes_true, read_file_bytes, run_command, start_command, write_file,
}
import /test/key_codes { down, end, left, pasted, right, shift_right }
import ./cell
import ./geometry { Point }

with scenarios

pub const leave_full_screen = "\x1b[?1049l"

pub fn with_studio(scene: fn()) {
  files: [(Str, [u8])] = [("/home/ann/.profile", "")]
  scenarios.run(main, autostart: false, settings: ["HOME=/home/ann"], files: files, scene)
}

// The machine has no home folder, and just this in its environment.
pub fn with_only_setting(setting: Str, scene: fn()) {
  scenarios.run(main, autostart: false, settings: [setting], scene)
}

pub fn open(arguments: Str) -> HostProcess {
  studio = start_command(arguments, has_terminal: true)
  press(studio, "", "Pen up")
  studio
}

// Pauses after each Esc, as a person would, since Esc together with a key is Alt.
pub fn type_keys(studio: HostProcess, keys: Str) {
  var start = 0
  for at, byte in keys.bytes {
    if byte == '\x1b' and keys.get(at + 1) != '[' {
      studio.type_text(keys[start..at + 1])
      scenarios.wait(100ms)
      start = at + 1
    }
  }

  studio.type_text(keys[start..])
}

// Types the keys, and waits for the screen to show the text.
pub fn press(studio: HostProcess, keys: Str, expected: Str) {
  type_keys(studio, keys)
  expect becomes_true(5s, () => screen(studio).contains(expected))
}

pub fn leave(studio: HostProcess, keys: Str) {
  type_keys(studio, keys)
  expect studio.wait_for_exit(5s) == 0
  expect studio.terminal_output().contains(leave_full_screen)
}

pub fn hang_up(studio: HostProcess) {
  studio.signal(:hup)
  expect studio.wait_for_exit(5s) == 129
}

pub fn frame(studio: HostProcess) -> tui.Frame {
  var pane = tui.Pane.new(80, 24, 0)
  _ = pane.push(studio.terminal_output().bytes)
  pane.frame(0)
}

pub fn screen(studio: HostProcess) -> Text { frame(studio).text() }

pub fn title(studio: HostProcess) -> Text { screen(studio).lines()[0] }

pub fn bottom_row(studio: HostProcess) -> Text { screen(studio).lines()[23] }

pub fn bottom_rows(studio: HostProcess) -> List<Text> {
  screen(studio).lines()[22..].map(row => Text(row.trim()))
}

pub fn printed(path: Str) -> Text { run_command("{path} --print").stdout }

// The names in the folder that the studio is started in. The simulated machine has one there too.
pub fn names_here() -> List<Text> {
  scenarios.main_host().run_function(() => io.list_names(".") catch e { panic("{e}") })
}

// Does something to the files behind the studio's back.
pub fn meanwhile(change: fn() fails io.Error) {
  scenarios.main_host().run_function(() => change() catch e { panic("{e}") })
}

test "a size over the limit is refused, with a message that gives the limit" {
  (option, size) = (each("--width", "--height"), each("1001", "1000000000000", "9".repeat(30)))
  with_studio(() => {
    result = run_command("art {option} {size}")
    expect result.exit_code == 2
    expect result.stderr.contains(option) and result.stderr.contains("1 to 1000")
    expect read_file_bytes("art") is none
  })
}

test "a canvas may be as large as the limit, and a resize stops there" {
  with_studio(() => {
    expect screen(open("large --width 1000 --height 1000")).contains("of 1000×1000")
    studio = open("art --width 996 --height 3")
    press(studio, "z{shift_right}\rw", "Saved")
    expect screen(studio).contains("of 1000×3")
  })
}

test "a work that's over the limit opens, prints and saves whole, and can't grow that side" {
  with_studio(() => {
    var wide = Artwork(1200, 3)
    wide.layers[0].grid.set(Point(1199, 0), cell.Cell('Z', none, none))
    write_file("art", bytes.encode(wide))
    row = " ".repeat(1199) + "Z\n"
    expect printed("art") == row
    studio = open("art")
    press(studio, "z{right}{down}\rw", "Saved")
    expect screen(studio).contains("of 1200×4") and printed("art") == row
    press(studio, "z{left}\r", "of 1199×4")
  })
}

test "a long line of a sign that joins its neighbor shows whole, as it prints" {
  sign = each("\u{ff9f}", "\u{ff9e}", "\u{e33}", "\u{93e}", "\u{bbe}", "\u{d4e}")
  with_studio(() => {
    studio = open("a --width 40 --height 2")
    press(studio, "g{pasted(sign)}\rl{end}\rw", "Saved")
    expect printed("a") == "{sign.repeat(40)}\n"
    for shown in [studio, open("a")] {
      expect screen(shown).lines()[1] == sign.repeat(40) + "·".repeat(40)
    }
  })
}
