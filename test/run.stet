// Types into the built program, PROGRAM, on a terminal of its own, and checks what it draws.
// The canvas has a million cells, far more than any banner.
import exec
import io
import net
import settings
import tasks
import extra/tui

// Each step is some keys, and what the screen shows once they've been handled.
const steps: List<(Text, Text)> = [
  ("g/\rf", "////////"),
  ("v\x1b[F\x1b[6~\r", "Floating"),
  ("hs\r", `\\\\\\\\`),
  ("w", "Saved"),
  ("e", "Exported"),
]

// Plays the program's output on `screen`, which is a terminal emulator, until that shows `text`.
fn wait_for(terminal: net.Conn, edit screen: tui.Pane, text: Str) {
  while not screen.frame(0).text().contains(text) {
    output = tasks.limit_waits(60s, () => terminal.next()) catch _ { none }
    _ = screen.push(output else panic("it didn't show {text}, but {screen.frame(0).text()}"))
  }
}

fn main() {
  program = settings.text("PROGRAM") else panic("PROGRAM isn't set")
  options = exec.Start {
    input: :terminal,
    output: :terminal,
    rows: 24,
    columns: 80,
    input_permit: exec.any_input(),
  }

  :started(child) =
    exec.start("{program} banner --width 1000 --height 1000", options) else panic("it didn't start")
  terminal = Exec.stream(child, :input) else panic("it has no terminal")
  var screen = tui.Pane.new(80, 24, 0)
  wait_for(terminal, edit screen, "of 1000×1000")
  for (keys, expected) in steps {
    terminal.add(keys.bytes)
    wait_for(terminal, edit screen, expected)
  }

  terminal.add("q".bytes)

  // Read to the end, since it can't end while the terminal's buffer is full.
  while tasks.limit_waits(60s, () => terminal.next()) is not none {}
  if not exec.wait_for_end(child) is :exited(0) { panic("it didn't end cleanly") }

  exported = ("\\".repeat(1000) + "\n").repeat(1000)
  if io.read_text("banner.ans") != exported { panic("the export is wrong") }
}
