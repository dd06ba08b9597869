// Types into the built program, PROGRAM, on a terminal of its own, and checks what it draws.
// The canvas has a million cells, far more than any banner.
import exec
import file_details
import io
import settings
import tasks
import extra/tui

// Each step is some keys, and what the screen shows once they've been handled.
const steps: List<(Text, Text)> = [
  ("g/\rf", "////////"),
  ("v\x1b[F\x1b[6~\r", "Floating"),
  ("hs\r", `\\\\\\\\`),
  ("w", "Saved"),
  ("e", "Exported"),
  ("Wcopy\r", "Saved copy"),
]

// The program, and a terminal emulator that plays its output.
type Running { child: exec.Child, screen: tui.Pane }

// With a source, the work starts from that. Either way its canvas is as large as can be.
fn Running.new(source: Str? = none, auto_exports: Bool = false) -> Running {
  program = settings.text("PROGRAM") else panic("PROGRAM isn't set")
  options = exec.Start {
    input: :terminal,
    output: :terminal,
    rows: 24,
    columns: 80,
    input_permit: exec.any_input(),
  }

  command: exec.Command = if source is some(name) {
    "{program} imported --from {exec.any_argument(name)}"
  } else if auto_exports {
    "{program} auto --width 1000 --height 1000 --auto-export"
  } else {
    "{program} banner --width 1000 --height 1000"
  }

  :started(child) = exec.start(command, options) else panic("it didn't start")
  var studio = Running { child, screen: tui.Pane.new(80, 24, 0) }
  studio.press("", "of 1000×1000")
  studio
}

// Types the keys, and waits for the screen to show the text, or to stop showing it.
fn Running.press(edit self, keys: Str, text: Str, is_shown: Bool = true) {
  terminal = Exec.stream(@child, :input) else panic("it has no terminal")
  terminal.add(keys.bytes)
  while @screen.frame(0).text().contains(text) != is_shown {
    output = tasks.limit_waits(60s, () => terminal.next()) catch _ { none }
    _ = @screen.push(output else panic("waiting on {text}, it showed {@screen.frame(0).text()}"))
  }
}

fn Running.wait_for_end(self) -> exec.StopResult {
  terminal = Exec.stream(@child, :input) else panic("it has no terminal")

  // Read to the end, since it can't end while the terminal's buffer is full.
  while tasks.limit_waits(120s, () => terminal.next()) is not none {}
  exec.wait_for_end(@child)
}

fn paints_and_exports() {
  var studio = Running()
  for (keys, expected) in steps { studio.press(keys, expected) }
  studio.press("q", "")
  if not studio.wait_for_end() is :exited(0) { panic("it didn't end cleanly") }

  exported = ("\\".repeat(1000) + "\n").repeat(1000)
  if io.read_text("banner.ans") != exported { panic("the export is wrong") }
  if io.read("copy") != io.read("banner") { panic("the copy is wrong") }
}

fn replaces_a_file_larger_than_memory() {
  io.open_to_write("film").resize(1 << 36)  // It's one hole, so it takes no room on the disk.
  var studio = Running()
  studio.press(" Wfilm\r", "Replace it?")
  studio.press("y", "Saved film")
  studio.press("q", "")
  if not studio.wait_for_end() is :exited(0) { panic("it didn't end cleanly") }
}

fn rescues_while_busy() {
  var studio = Running()
  studio.press("tHello", "Hello")
  studio.press("\x1b", "Pen up")
  studio.press("fu".repeat(20), "")  // These fills take some ten seconds, and spare the greeting.
  _ = tasks.sleep(300ms)
  _ = Exec.signal(studio.child, :hup, false)
  _ = studio.wait_for_end()
  if not io.exists("banner.rescued-1") { panic("the work wasn't rescued") }
  program = settings.text("PROGRAM") else panic("PROGRAM isn't set")
  if not exec.output("{program} banner.rescued-1 --print").starts_with("Hello") {
    panic("the rescued work is wrong")
  }
}

fn pastes_a_whole_canvas() {
  var studio = Running()
  start = Clock.monotonic()
  text = ("x".repeat(1000) + "\n").repeat(1000)
  studio.press("t\x1b[200~{text}\x1b[201~", "xxxxxxxx")
  if Clock.monotonic() - start > 10s { panic("the paste froze the studio") }
  studio.press("\x1b", "Pen up")
  studio.press("qn", "")
  _ = studio.wait_for_end()
}

// The export of a whole canvas that has a new color in each cell.
fn colorful_text() -> Text {
  var text = ""
  for y in 0..1000 {
    for x in 0..1000 { text.add("\x1b[38;5;{16 + (x + y) % 240}mx") }
    text.add(if y < 999 { "\n" } else { "\x1b[0m\n" })
  }

  text
}

fn brings_in_a_whole_canvas() {
  text = colorful_text()
  io.save("colors", text)
  var studio = Running("colors")
  studio.press("e", "Exported")
  if io.read_text("imported.ans") != text { panic("the text didn't come in as it was") }
  studio.press("w", "Saved")
  studio.press("nIimported\r", "Floating")
  studio.press("\r[he", "Exported")
  if io.read_text("imported.ans") != text { panic("the work didn't come in as it was") }
  studio.press("qn", "")
  if not studio.wait_for_end() is :exited(0) { panic("it didn't end cleanly") }
}

fn exports_a_whole_canvas_with_each_save() {
  text = colorful_text()
  io.save("colors", text)
  file_details.make_pipe("piped.ans", 0o600)
  var studio = Running(auto_exports: true)
  studio.press("Icolors\r\rw", "Exported auto.ans")
  studio.press("Wrenamed\r", "Exported renamed.ans")
  studio.press("xqWpiped\r", "Couldn't export")
  studio.press("q", "")
  if not studio.wait_for_end() is :exited(0) { panic("it didn't end cleanly") }

  program = settings.text("PROGRAM") else panic("PROGRAM isn't set")
  if exec.output("{program} auto --print") != text { panic("the saved work is wrong") }
  if io.read_text("auto.ans") != text or io.read_text("renamed.ans") != text {
    panic("a save's export is wrong")
  }
}

fn refuses_sources_that_would_hang() {
  file_details.make_pipe("pipe", 0o600)
  io.open_to_write("hole").resize(1 << 36)
  program = settings.text("PROGRAM") else panic("PROGRAM isn't set")
  var studio = Running()
  for (source, reason) in [("pipe", "ordinary"), ("/dev/zero", "ordinary"), ("hole", "256 MB")] {
    result = exec.run("{program} refused --from {exec.any_argument(source)}", timeout: 60s)
    has_said_why = result.error.contains(reason)
    if result.status is not :exited(1) or not has_said_why or io.exists("refused") {
      panic("{source} wasn't refused")
    }

    studio.press("I{source}\r", reason)
    studio.press("\x1b", reason, is_shown: false)
    studio.press("u", "nothing to undo")
  }

  // Text ends at Ctrl-Z, however much follows.
  io.open_to_write("hole").write_at(0, "Hello\x1a")
  studio.press("Ihole\r", "Hello")
  studio.press("\x1bq", "")
  if not studio.wait_for_end() is :exited(0) { panic("it didn't end cleanly") }
}

const left = "\x1b[D"
const right = "\x1b[C"
const to_far_corner = "\x1b[F\x1b[6~"

fn places_a_whole_canvas_in_seconds() {
  program = settings.text("PROGRAM") else panic("PROGRAM isn't set")
  for (keys, row) in [
    ("fv{to_far_corner}\r{right.repeat(100)}", " ".repeat(100) + "█".repeat(900)),
    ("R{to_far_corner}{left.repeat(100)}", "█".repeat(900)),
  ] {
    var studio = Running()
    start = Clock.monotonic()
    studio.press("{keys}\rwq", "")
    if not studio.wait_for_end() is :exited(0) { panic("it didn't end cleanly") }
    took = Clock.monotonic() - start
    if took > 10s { panic("100 steps took {took}") }
    if exec.output("{program} banner --print") != "{row}\n".repeat(1000) {
      panic("what was placed is wrong")
    }

    io.remove("banner")
  }
}

// The keys that start each way of placing something over the whole canvas, such that confirming it
// would change a million cells or as many as it can, and the key of any chart to take the steps in.
fn placings() -> List<(Text, Text)> {
  shapes = ["l", "o", "O", "r", "R", "g═\rr"].map(shape => "bbb{shape}{to_far_corner}")
  floats = ["\r", "c", "c[", "ss\r"].map(lift => "nfv{to_far_corner}{lift}")
  starts = shapes + floats + ["{"n".repeat(10)}z", "Icolors\r"]
  starts.map(keys => (keys, "")) + ["c", "C", "g"].map(chart => ("R{to_far_corner}", Text(chart)))
}

fn steps_are_quick_whatever_is_being_placed() {
  io.save("colors", colorful_text())
  for (keys, chart) in placings() {
    var studio = Running()
    studio.press(" {keys}\x03", "Unsaved work")  // Ctrl-C shows that the keys have been handled.
    studio.press("\x1b", "Unsaved work", is_shown: false)
    start = Clock.monotonic()
    studio.press("{chart}{left.repeat(100)}\x03", "Unsaved work")
    took = Clock.monotonic() - start
    if took > 5s { panic("100 steps took {took}, after {keys}{chart}") }
    studio.press("n", "")
    _ = studio.wait_for_end()
  }
}

fn main() {
  steps_are_quick_whatever_is_being_placed()
  places_a_whole_canvas_in_seconds()
  brings_in_a_whole_canvas()
  exports_a_whole_canvas_with_each_save()
  refuses_sources_that_would_hang()
  pastes_a_whole_canvas()
  replaces_a_file_larger_than_memory()
  rescues_while_busy()
  paints_and_exports()
}
