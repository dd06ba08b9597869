// Types into the built program, PROGRAM, on a terminal of its own, and checks what it draws.
// The canvas has a million cells, far more than any banner.
import exec
import file_details
import io
import tasks
import ./key_codes { esc, pasted, to_far_corner }
import ./running { Running, colorful_text, printed, program }

// Each step is some keys, and what the screen shows once they've been handled.
const steps: List<(Text, Text)> = [
  ("g/\rf", "////////"),
  ("v{to_far_corner}\r", "Floating"),
  ("hs\r", `\\\\\\\\`),
  ("w", "Saved"),
  ("e", "Exported"),
  ("Wcopy\r", "Saved copy"),
]

fn paints_and_exports() {
  var studio = Running("banner")
  for (keys, expected) in steps { studio.press(keys, expected) }
  studio.leave("q")

  exported = ("\\".repeat(1000) + "\n").repeat(1000)
  if io.read_text("banner.ans") != exported { panic("the export is wrong") }
  if io.read("copy") != io.read("banner") { panic("the copy is wrong") }
}

fn replaces_a_file_larger_than_memory() {
  io.open_to_write("film").resize(1 << 36)  // It's one hole, so it takes no room on the disk.
  var studio = Running("banner")
  studio.press(" Wfilm\r", "Replace it?")
  studio.press("y", "Saved film")
  studio.leave("q")
}

fn rescues_while_busy() {
  var studio = Running("banner")
  studio.press("tHello", "Hello")
  studio.press(esc, "Pen up")
  studio.press("fu".repeat(20), "")  // These fills take some ten seconds, and spare the greeting.
  _ = tasks.sleep(300ms)
  _ = Exec.signal(studio.child, :hup, false)
  _ = studio.wait_for_end()
  if not io.exists("banner.rescued-1") { panic("the work wasn't rescued") }
  if not printed("banner.rescued-1").starts_with("Hello") { panic("the rescued work is wrong") }
}

fn pastes_a_whole_canvas() {
  var studio = Running("banner")
  start = Clock.monotonic()
  text = ("x".repeat(1000) + "\n").repeat(1000)
  studio.press("t{pasted(text)}", "xxxxxxxx")
  if Clock.monotonic() - start > 10s { panic("the paste froze the studio") }
  studio.press(esc, "Pen up")
  studio.leave("qn")
}

fn brings_in_a_whole_canvas() {
  text = colorful_text()
  io.save("colors", text)
  var studio = Running("imported", source: "colors")
  studio.press("e", "Exported")
  if io.read_text("imported.ans") != text { panic("the text didn't come in as it was") }
  studio.press("w", "Saved")
  studio.press("nIimported\r", "Floating")
  studio.press("\r[he", "Exported")
  if io.read_text("imported.ans") != text { panic("the work didn't come in as it was") }
  studio.leave("qn")
}

fn exports_a_whole_canvas_with_each_save() {
  text = colorful_text()
  io.save("colors", text)
  file_details.make_pipe("piped.ans", 0o600)
  var studio = Running("auto", auto_exports: true)
  studio.press("Icolors\r\rw", "Exported auto.ans")
  studio.press("Wrenamed\r", "Exported renamed.ans")
  studio.press("xqWpiped\r", "Couldn't export")
  studio.leave("q")

  if printed("auto") != text { panic("the saved work is wrong") }
  if io.read_text("auto.ans") != text or io.read_text("renamed.ans") != text {
    panic("a save's export is wrong")
  }
}

fn refuses_sources_that_would_hang() {
  file_details.make_pipe("pipe", 0o600)
  io.open_to_write("hole").resize(1 << 36)
  var studio = Running("banner")
  for (source, reason) in [("pipe", "ordinary"), ("/dev/zero", "ordinary"), ("hole", "256 MB")] {
    result = exec.run("{program()} refused --from {exec.any_argument(source)}", timeout: 60s)
    has_said_why = result.error.contains(reason)
    if result.status is not :exited(1) or not has_said_why or io.exists("refused") {
      panic("{source} wasn't refused")
    }

    studio.press("I{source}\r", reason)
    studio.press(esc, reason, is_shown: false)
    studio.press("u", "nothing to undo")
  }

  // Text ends at Ctrl-Z, however much follows.
  io.open_to_write("hole").write_at(0, "Hello\x1a")
  studio.press("Ihole\r", "Hello")
  studio.leave("{esc}q")
}

fn main() {
  brings_in_a_whole_canvas()
  exports_a_whole_canvas_with_each_save()
  refuses_sources_that_would_hang()
  pastes_a_whole_canvas()
  replaces_a_file_larger_than_memory()
  rescues_while_busy()
  paints_and_exports()
}
