// These tests run the real main on a simulated machine, with a terminal and a disk.
import bytes
import random
import extra/tui
import server/scenarios {
  HostProcess, becomes_true, read_file, read_file_bytes, run_command, start_command, write_file,
}
import /test/key_codes {
  alt_right, backspace, ctrl_c, ctrl_z, delete, down, end, esc, f1, home, left, page_down, pasted,
  right, shift_right, shift_tab, unknown_key, up,
}
import ./cell
import ./geometry { Area, Point }
import ./helpers/screens

with scenarios

pub const leave_full_screen = "\x1b[?1049l"

pub fn with_studio(scene: fn()) {
  files: [(Str, [u8])] = [("/home/ann/.profile", "")]
  scenarios.run(main, autostart: false, settings: ["HOME=/home/ann"], files: files, scene)
}

// The machine has no home folder, and just this in its environment.
pub fn with_only_setting(setting: Str, scene: fn()) {
  scenarios.run(main, autostart: false, settings: [setting], scene)
}

pub fn open(arguments: Str) -> HostProcess {
  studio = start_command(arguments, has_terminal: true)
  press(studio, "", "Pen up")
  studio
}

// Pauses after each Esc, as a person would, since Esc together with a key is Alt.
pub fn type_keys(studio: HostProcess, keys: Str) {
  var start = 0
  for at, byte in keys.bytes {
    if byte == '\x1b' and keys.get(at + 1) != '[' {
      studio.type_text(keys[start..at + 1])
      scenarios.wait(100ms)
      start = at + 1
    }
  }

  studio.type_text(keys[start..])
}

// Types the keys, and waits for the screen to show the text.
pub fn press(studio: HostProcess, keys: Str, expected: Str) {
  type_keys(studio, keys)
  expect becomes_true(5s, () => screen(studio).contains(expected))
}

pub fn leave(studio: HostProcess, keys: Str) {
  type_keys(studio, keys)
  expect studio.wait_for_exit(5s) == 0
  expect studio.terminal_output().contains(leave_full_screen)
}

pub fn hang_up(studio: HostProcess) {
  studio.signal(:hup)
  expect studio.wait_for_exit(5s) == 129
}

pub fn frame(studio: HostProcess) -> tui.Frame {
  var pane = tui.Pane.new(80, 24, 0)
  _ = pane.push(studio.terminal_output().bytes)
  pane.frame(0)
}

pub fn screen(studio: HostProcess) -> Text { frame(studio).text() }

pub fn title(studio: HostProcess) -> Text { screen(studio).lines()[0] }

pub fn bottom_row(studio: HostProcess) -> Text { screen(studio).lines()[23] }

pub fn bottom_rows(studio: HostProcess) -> List<Text> {
  screen(studio).lines()[22..].map(row => Text(row.trim()))
}

pub fn printed(path: Str) -> Text { run_command("{path} --print").stdout }

// The names in the folder that the studio is started in. The simulated machine has one there too.
pub fn names_here() -> List<Text> {
  scenarios.main_host().run_function(() => io.list_names(".") catch e { panic("{e}") })
}

// Does something to the files behind the studio's back.
pub fn meanwhile(change: fn() fails io.Error) {
  scenarios.main_host().run_function(() => change() catch e { panic("{e}") })
}

test "a size over the limit is refused, with a message that gives the limit" {
  (option, size) = (each("--width", "--height"), each("1001", "1000000000000", "9".repeat(30)))
  with_studio(() => {
    result = run_command("art {option} {size}")
    expect result.exit_code == 2
    expect result.stderr.contains(option) and result.stderr.contains("1 to 1000")
    expect read_file_bytes("art") is none
  })
}

test "a canvas may be as large as the limit, and a resize stops there" {
  with_studio(() => {
    expect screen(open("large --width 1000 --height 1000")).contains("of 1000×1000")
    studio = open("art --width 996 --height 3")
    press(studio, "z{shift_right}\rw", "Saved")
    expect screen(studio).contains("of 1000×3")
  })
}

test "a work that's over the limit opens, prints and saves whole, and can't grow that side" {
  with_studio(() => {
    var wide = Artwork(1200, 3)
    wide.layers[0].grid.set(Point(1199, 0), cell.Cell('Z', none, none))
    write_file("art", bytes.encode(wide))
    row = " ".repeat(1199) + "Z\n"
    expect printed("art") == row
    studio = open("art")
    press(studio, "z{right}{down}\rw", "Saved")
    expect screen(studio).contains("of 1200×4") and printed("art") == row
    press(studio, "z{left}\r", "of 1199×4")
  })
}

test "a long line of a sign that joins its neighbor shows whole, as it prints" {
  sign = each("\u{ff9f}", "\u{ff9e}", "\u{e33}", "\u{93e}", "\u{bbe}", "\u{d4e}")
  with_studio(() => {
    studio = open("a --width 40 --height 2")
    press(studio, "g{pasted(sign)}\rl{end}\rw", "Saved")
    expect printed("a") == "{sign.repeat(40)}\n"
    for shown in [studio, open("a")] {
      expect screen(shown).lines()[1] == sign.repeat(40) + "·".repeat(40)
    }
  })
}

const alt_backspace = "{esc}{backspace}"

// Sends the bytes in one piece, and waits until they've been handled.
fn send_together(studio: HostProcess, sent: Str) {
  studio.type_text(sent)
  scenarios.wait(2s)
}

test "Alt and a key doesn't stop me typing, or turn my words into commands" {
  with_studio(() => {
    studio = open("a --width 20 --height 1")
    press(studio, "tWelcome{esc}we", "Exported")
    send_together(studio, "t{alt_backspace}{esc}bhello")
    expect title(studio).contains("Typing")
      and screen(studio).lines()[1].starts_with("Welcomehello")
    expect read_file("a.ans") == "Welcome\n"
    press(studio, "{esc}e", "Exported")
    expect read_file("a.ans") == "Welcomehello\n"
  })
}

test "Alt and a key doesn't close the box that asks for a name" {
  with_studio(() => {
    before = names_here()
    send_together(open("a --width 5 --height 1"), "Wb{alt_backspace}.art\r")
    expect names_here() == ["b.art"] + before
  })
}

// What a terminal sends for each key that Alt can be put before. Esc and [ or O would begin an
// arrow.
fn keys_for_alt() -> List<Text> {
  characters = List.filled_by(128, code => "{Char(u8(code))}") + ["é", "█", "漢"]
  characters.filter(key => key != esc and key is not "[" | "O")
    + [up, down, left, right, home, end, delete, page_down, shift_right, f1, shift_tab, unknown_key]
}

// The keys that lead to each place where text is typed, and type some.
const text_entries: List<Text> = ["tab cd", "Wab cd", "Iab cd", "Nab cd", "ga", "lga", " qWab cd"]

fn looks(studio: HostProcess) -> (List<List<tui.Run>>, (Int, Int)?) {
  shown = frame(studio)
  (shown.runs(), shown.cursor)
}

test "wherever text is typed, Alt with any key does nothing" {
  set_time_limit(120s)
  entry = each(text_entries)
  with_studio(() => {
    before = names_here()
    (studio, without_alt) = (open("art"), open("art"))
    for each_studio in [studio, without_alt] { send_together(each_studio, "{entry}{left}") }
    expected = looks(without_alt)
    for key in keys_for_alt() + ["[", "O"] {
      send_together(studio, "{esc}{key}")
      expect looks(studio) == expected
    }

    // It makes no difference if they come in a burst, or if a read ends between Esc and its key.
    send_together(studio, keys_for_alt().map(key => "{esc}{key}").join("") + "x")
    for piece in [esc, "h{esc}{esc}", "[", "Dy"] {
      studio.type_text(piece)
      scenarios.wait(1ms)
    }

    send_together(without_alt, "xy")
    expect looks(studio) == looks(without_alt) and names_here() == before
  })
}

test "wherever text is typed, Esc ends it, alone or with another Esc" {
  (entry, escape) = (each(text_entries), each(esc, "{esc}{esc}"))
  with_studio(() => {
    studio = open("art")
    send_together(studio, "{entry}{escape}")
    expect not screen(studio).contains("esc close") and not title(studio).contains("Typing")
  })
}

test "anywhere else, Alt and a key is Esc and then that key" (seed: u64) {
  places = ["", "d", "l", "v", "v\r", "z", "c", "lC", "s", "?", "q", "t{ctrl_c}", "Wtaken\r"]
  var rng = random.new(seed)
  keys = keys_for_alt().filter(key => key != ctrl_z)  // That one would suspend the studio.
  with_studio(() => {
    write_file("taken", "")
    (place, key) = (places[rng.below(places.size)], keys[rng.below(keys.size)])
    ways: List<List<Text>> = [["{esc}{key}"], [esc, key]]
    shown = ways.map(pieces => {
      meanwhile(() => io.remove("art"))
      studio = open("art --width 20 --height 9")
      send_together(studio, " {place}")
      for sent in pieces { send_together(studio, sent) }
      looks(studio)
    })

    expect shown[0] == shown[1]
  })
}

test "an arrow that the terminal itself marks with Alt still leaps, also while I'm typing" {
  mode = each("", "t", "v")
  with_studio(() => { press(open("art"), "{mode}{alt_right}", "9,1 of") })
}

const small_canvas = Area { corner: Point(0, 1), width: 12, height: 3 }

const all_red = "rrrrrrrrrrrr|rrrrrrrrrrrr|rrrrrrrrrrrr"

const no_background = "............|............|............"

fn open_with_red_background(width: Int = 12, height: Int = 3) -> HostProcess {
  studio = open("art --width {width} --height {height}")
  press(studio, "C{right}{right}\r", "none on 1  effect")
  studio
}

fn backgrounds_after(studio: HostProcess, keys: Str, area: Area = small_canvas) -> Text {
  type_keys(studio, keys)
  scenarios.wait(1s)
  screens.backgrounds(frame(studio), area)
}

test "a typed space shows its background" {
  with_studio(() => {
    studio = open_with_red_background()
    expect backgrounds_after(studio, "ta b{esc}") == "rrr.........|............|............"
  })
}

test "a backdrop of spaces shows, and does again after a redo and when the file is opened" {
  with_studio(() => {
    studio = open_with_red_background()
    expect backgrounds_after(studio, "g \rf") == all_red
    expect backgrounds_after(studio, "u") == no_background
    expect backgrounds_after(studio, "U") == all_red
    leave(studio, "wq")
    expect backgrounds_after(open("art"), "") == all_red
  })
}

test "a backdrop shows through the layer above it, until it's hidden" {
  with_studio(() => {
    studio = open_with_red_background()
    expect backgrounds_after(studio, "g \rfnC{left}{left}\rtH i{esc}") == all_red
    expect screen(studio).lines()[1].starts_with("H i ")
    expect backgrounds_after(studio, "[h") == no_background
    expect screen(studio).lines()[1].starts_with("H i ")
  })
}

test "a shape of spaces shows while it's being placed" {
  with_studio(() => {
    studio = open_with_red_background()
    expect backgrounds_after(studio, "g \rR{right}{right}{down}")
      == "rrr.........|rrr.........|............"
    expect backgrounds_after(studio, esc) == no_background
  })
}

test "a stamp's spaces show on the shelf, and while it floats" {
  with_studio(() => {
    studio = open_with_red_background()
    below_title = Area { corner: Point(0, 2), width: 80, height: 19 }
    shelf = backgrounds_after(studio, "ta b  {esc}{home}v{right.repeat(4)}ss", below_title)
    expect shelf.contains("rrrrr") and shelf.count("r") == 5
    expect backgrounds_after(studio, "\r{down}") == "rrrrr.......|..rrrrr.....|............"
  })
}

test "a backdrop reaches the edges of the screen" {
  with_studio(() => {
    studio = open_with_red_background(200, 50)
    on_screen = Area { corner: Point(0, 1), width: 80, height: 20 }
    for keys in ["g \rf", end, page_down] {
      expect backgrounds_after(studio, keys, on_screen).count("r") == 80 * 20
    }
  })
}

test "selected spaces stand out from a backdrop" {
  with_studio(() => {
    studio = open_with_red_background()
    expect backgrounds_after(studio, "g \rfv{right}") == "##rrrrrrrrrr|rrrrrrrrrrrr|rrrrrrrrrrrr"
    expect backgrounds_after(studio, esc) == all_red
  })
}

test "a selection shows where it's empty" {
  with_studio(() => {
    studio = open("art --width 12 --height 3")
    expect backgrounds_after(studio, "v{right.repeat(3)}{down}")
      == "####........|####........|............"
    expect backgrounds_after(studio, esc) == no_background
  })
}
