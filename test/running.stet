// Helpers for the scripts, which run the built program, PROGRAM, on a terminal of its own.
import exec
import settings
import tasks
import extra/tui

// The program, and a terminal emulator that plays its output.
pub type Running { pub child: exec.Child, screen: tui.Pane }

pub fn program() -> Setting { settings.text("PROGRAM") else panic("PROGRAM isn't set") }

// Starts a new work in this file, from the source if there is one. Either way its canvas is as
// large as can be.
pub fn Running.new(file: Str, source: Str? = none, auto_exports: Bool = false) -> Running {
  options = exec.Start {
    input: :terminal,
    output: :terminal,
    rows: 24,
    columns: 80,
    input_permit: exec.any_input(),
  }

  work = exec.any_argument(file)
  command: exec.Command = if source is some(name) {
    "{program()} {work} --from {exec.any_argument(name)}"
  } else if auto_exports {
    "{program()} {work} --width 1000 --height 1000 --auto-export"
  } else {
    "{program()} {work} --width 1000 --height 1000"
  }

  :started(child) = exec.start(command, options) else panic("it didn't start")
  var studio = Running { child, screen: tui.Pane.new(80, 24, 0) }
  studio.press("", "of 1000×1000")
  studio
}

// Types the keys, and waits for the screen to show the text, or to stop showing it.
pub fn Running.press(edit self, keys: Str, text: Str, is_shown: Bool = true) {
  terminal = Exec.stream(@child, :input) else panic("it has no terminal")
  terminal.add(keys.bytes)
  while @screen.frame(0).text().contains(text) != is_shown {
    output = tasks.limit_waits(60s, () => terminal.next()) catch _ { none }
    _ = @screen.push(output else panic("waiting on {text}, it showed {@screen.frame(0).text()}"))
  }
}

// Types the keys, which have to end the program with exit code 0.
pub fn Running.leave(edit self, keys: Str) {
  @press(keys, "")
  if @wait_for_end() is not :exited(0) { panic("it didn't end cleanly") }
}

pub fn Running.wait_for_end(self) -> exec.StopResult {
  terminal = Exec.stream(@child, :input) else panic("it has no terminal")

  // Read to the end, since it can't end while the terminal's buffer is full.
  while tasks.limit_waits(120s, () => terminal.next()) is not none {}
  exec.wait_for_end(@child)
}

// What --print gives for a saved work.
pub fn printed(file: Str) -> Text { exec.output("{program()} {exec.any_argument(file)} --print") }

// The export of a whole canvas that has a new color in each cell.
pub fn colorful_text() -> Text {
  var text = ""
  for y in 0..1000 {
    for x in 0..1000 { text.add("\x1b[38;5;{16 + (x + y) % 240}mx") }
    text.add(if y < 999 { "\n" } else { "\x1b[0m\n" })
  }

  text
}
