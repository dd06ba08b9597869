// Times the built program while something as large as the largest canvas is being placed.
import io
import ./key_codes { ctrl_c, esc, left, right, to_far_corner }
import ./running { Running, colorful_text, printed }

fn places_a_whole_canvas_in_seconds() {
  for (keys, row) in [
    ("fv{to_far_corner}\r{right.repeat(100)}", " ".repeat(100) + "█".repeat(900)),
    ("R{to_far_corner}{left.repeat(100)}", "█".repeat(900)),
  ] {
    var studio = Running("banner")
    start = Clock.monotonic()
    studio.leave("{keys}\rwq")
    took = Clock.monotonic() - start
    if took > 10s { panic("100 steps took {took}") }
    if printed("banner") != "{row}\n".repeat(1000) { panic("what was placed is wrong") }

    io.remove("banner")
  }
}

// The keys that start each way of placing something over the whole canvas, such that confirming it
// would change a million cells or as many as it can, and the key of any chart to take the steps in.
fn placings() -> List<(Text, Text)> {
  shapes = ["l", "o", "O", "r", "R", "g═\rr"].map(shape => "bbb{shape}{to_far_corner}")
  floats = ["\r", "c", "c[", "ss\r"].map(lift => "nfv{to_far_corner}{lift}")
  starts = shapes + floats + ["{"n".repeat(10)}z", "Icolors\r"]
  starts.map(keys => (keys, "")) + ["c", "C", "g"].map(chart => ("R{to_far_corner}", Text(chart)))
}

fn steps_are_quick_whatever_is_being_placed() {
  io.save("colors", colorful_text())
  for (keys, chart) in placings() {
    var studio = Running("banner")

    // Ctrl-C shows that the keys have been handled.
    studio.press(" {keys}{ctrl_c}", "Unsaved work")
    studio.press(esc, "Unsaved work", is_shown: false)
    start = Clock.monotonic()
    studio.press("{chart}{left.repeat(100)}{ctrl_c}", "Unsaved work")
    took = Clock.monotonic() - start
    if took > 5s { panic("100 steps took {took}, after {keys}{chart}") }
    studio.leave("n")
  }
}

fn main() {
  steps_are_quick_whatever_is_being_placed()
  places_a_whole_canvas_in_seconds()
}
