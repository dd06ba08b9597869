// Types into the built program, PROGRAM, on a terminal of its own, and checks what it draws.
// The canvas has a million cells, far more than any banner.
import exec
import io
import settings
import tasks
import extra/tui

// Each step is some keys, and what the screen shows once they've been handled.
const steps: List<(Text, Text)> = [
  ("g/\rf", "////////"),
  ("v\x1b[F\x1b[6~\r", "Floating"),
  ("hs\r", `\\\\\\\\`),
  ("w", "Saved"),
  ("e", "Exported"),
  ("Wcopy\r", "Saved copy"),
]

// The program, and a terminal emulator that plays its output.
type Running { child: exec.Child, screen: tui.Pane }

fn Running.new() -> Running {
  program = settings.text("PROGRAM") else panic("PROGRAM isn't set")
  options = exec.Start {
    input: :terminal,
    output: :terminal,
    rows: 24,
    columns: 80,
    input_permit: exec.any_input(),
  }

  :started(child) =
    exec.start("{program} banner --width 1000 --height 1000", options) else panic("it didn't start")
  var studio = Running { child, screen: tui.Pane.new(80, 24, 0) }
  studio.press("", "of 1000×1000")
  studio
}

// Types the keys, and waits for the screen to show the text.
fn Running.press(edit self, keys: Str, text: Str) {
  terminal = Exec.stream(@child, :input) else panic("it has no terminal")
  terminal.add(keys.bytes)
  while not @screen.frame(0).text().contains(text) {
    output = tasks.limit_waits(60s, () => terminal.next()) catch _ { none }
    _ = @screen.push(output else panic("it didn't show {text}, but {@screen.frame(0).text()}"))
  }
}

fn Running.wait_for_end(self) -> exec.StopResult {
  terminal = Exec.stream(@child, :input) else panic("it has no terminal")

  // Read to the end, since it can't end while the terminal's buffer is full.
  while tasks.limit_waits(120s, () => terminal.next()) is not none {}
  exec.wait_for_end(@child)
}

fn paints_and_exports() {
  var studio = Running()
  for (keys, expected) in steps { studio.press(keys, expected) }
  studio.press("q", "")
  if not studio.wait_for_end() is :exited(0) { panic("it didn't end cleanly") }

  exported = ("\\".repeat(1000) + "\n").repeat(1000)
  if io.read_text("banner.ans") != exported { panic("the export is wrong") }
  if io.read("copy") != io.read("banner") { panic("the copy is wrong") }
}

fn replaces_a_file_larger_than_memory() {
  io.open_to_write("film").resize(1 << 36)  // It's one hole, so it takes no room on the disk.
  var studio = Running()
  studio.press(" Wfilm\r", "Replace it?")
  studio.press("y", "Saved film")
  studio.press("q", "")
  if not studio.wait_for_end() is :exited(0) { panic("it didn't end cleanly") }
}

fn rescues_while_busy() {
  var studio = Running()
  studio.press("tHello\x1b", "Hello")
  studio.press("fu".repeat(20), "")  // These fills take some ten seconds, and spare the greeting.
  _ = tasks.sleep(300ms)
  _ = Exec.signal(studio.child, :hup, false)
  _ = studio.wait_for_end()
  if not io.exists("banner.rescued-1") { panic("the work wasn't rescued") }
  program = settings.text("PROGRAM") else panic("PROGRAM isn't set")
  if not exec.output("{program} banner.rescued-1 --print").starts_with("Hello") {
    panic("the rescued work is wrong")
  }
}

fn pastes_a_whole_canvas() {
  var studio = Running()
  start = Clock.monotonic()
  text = ("x".repeat(1000) + "\n").repeat(1000)
  studio.press("t\x1b[200~{text}\x1b[201~", "xxxxxxxx")
  if Clock.monotonic() - start > 10s { panic("the paste froze the studio") }
  studio.press("\x1bqn", "")
  _ = studio.wait_for_end()
}

fn main() {
  pastes_a_whole_canvas()
  replaces_a_file_larger_than_memory()
  rescues_while_busy()
  paints_and_exports()
}
