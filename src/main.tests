// Helpers that run the real main on a simulated machine, with a terminal and a disk. They're here
// since only this file can see main. The tests that use them are in src/features/.
import extra/tui
import server/scenarios { HostProcess, becomes_true, run_command, start_command }

pub const leave_full_screen = "\x1b[?1049l"

pub fn with_studio(scene: fn()) {
  files: [(Str, [u8])] = [("/home/ann/.profile", "")]
  scenarios.run(main, autostart: false, settings: ["HOME=/home/ann"], files: files, scene)
}

// The machine has no home folder, and just this in its environment.
pub fn with_only_setting(setting: Str, scene: fn()) {
  scenarios.run(main, autostart: false, settings: [setting], scene)
}

pub fn open(arguments: Str) -> HostProcess {
  studio = start_command(arguments, has_terminal: true)
  press(studio, "", "Pen up")
  studio
}

// Pauses after each Esc, as a person would, since Esc together with a key is Alt.
pub fn type_keys(studio: HostProcess, keys: Str) {
  var start = 0
  for at, byte in keys.bytes {
    if byte == '\x1b' and keys.get(at + 1) != '[' {
      studio.type_text(keys[start..at + 1])
      scenarios.wait(100ms)
      start = at + 1
    }
  }

  studio.type_text(keys[start..])
}

// Types the keys, and waits for the screen to show the text.
pub fn press(studio: HostProcess, keys: Str, expected: Str) {
  type_keys(studio, keys)
  expect becomes_true(5s, () => screen(studio).contains(expected))
}

pub fn leave(studio: HostProcess, keys: Str) {
  type_keys(studio, keys)
  expect studio.wait_for_exit(5s) == 0
  expect studio.terminal_output().contains(leave_full_screen)
}

pub fn hang_up(studio: HostProcess) {
  studio.signal(:hup)
  expect studio.wait_for_exit(5s) == 129
}

pub fn frame(studio: HostProcess) -> tui.Frame {
  var pane = tui.Pane.new(80, 24, 0)
  _ = pane.push(studio.terminal_output().bytes)
  pane.frame(0)
}

pub fn screen(studio: HostProcess) -> Text { frame(studio).text() }

pub fn title(studio: HostProcess) -> Text { screen(studio).lines()[0] }

pub fn bottom_row(studio: HostProcess) -> Text { screen(studio).lines()[23] }

pub fn bottom_rows(studio: HostProcess) -> List<Text> {
  screen(studio).lines()[22..].map(row => Text(row.trim()))
}

pub fn printed(path: Str) -> Text { run_command("{path} --print").stdout }

// The names in the folder that the studio is started in. The simulated machine has one there too.
pub fn names_here() -> List<Text> {
  scenarios.main_host().run_function(() => io.list_names(".") catch e { panic("{e}") })
}

// Does something to the files behind the studio's back.
pub fn meanwhile(change: fn() fails io.Error) {
  scenarios.main_host().run_function(() => change() catch e { panic("{e}") })
}
