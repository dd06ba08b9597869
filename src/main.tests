// These tests run the real main on a simulated machine, with a terminal and a disk.
import bytes
import file_details
import random
import extra/tui
import server/scenarios {
  CommandResult, HostProcess, becomes_true, read_file, read_file_bytes, run_command, start_command,
  write_file,
}
import /test/key_codes {
  alt_right, backspace, ctrl_c, ctrl_z, delete, down, end, esc, f1, home, left, page_down, pasted,
  right, shift_right, shift_tab, to_far_corner, unknown_key, up,
}
import ./cell
import ./geometry { Area, Point }
import ./helpers/screens

with scenarios

pub const leave_full_screen = "\x1b[?1049l"

pub fn with_studio(scene: fn()) {
  files: [(Str, [u8])] = [("/home/ann/.profile", "")]
  scenarios.run(main, autostart: false, settings: ["HOME=/home/ann"], files: files, scene)
}

// The machine has no home folder, and just this in its environment.
pub fn with_only_setting(setting: Str, scene: fn()) {
  scenarios.run(main, autostart: false, settings: [setting], scene)
}

pub fn open(arguments: Str) -> HostProcess {
  studio = start_command(arguments, has_terminal: true)
  press(studio, "", "Pen up")
  studio
}

// Pauses after each Esc, as a person would, since Esc together with a key is Alt.
pub fn type_keys(studio: HostProcess, keys: Str) {
  var start = 0
  for at, byte in keys.bytes {
    if byte == '\x1b' and keys.get(at + 1) != '[' {
      studio.type_text(keys[start..at + 1])
      scenarios.wait(100ms)
      start = at + 1
    }
  }

  studio.type_text(keys[start..])
}

// Types the keys, and waits for the screen to show the text.
pub fn press(studio: HostProcess, keys: Str, expected: Str) {
  type_keys(studio, keys)
  expect becomes_true(5s, () => screen(studio).contains(expected))
}

pub fn leave(studio: HostProcess, keys: Str) {
  type_keys(studio, keys)
  expect studio.wait_for_exit(5s) == 0
  expect studio.terminal_output().contains(leave_full_screen)
}

pub fn hang_up(studio: HostProcess) {
  studio.signal(:hup)
  expect studio.wait_for_exit(5s) == 129
}

pub fn frame(studio: HostProcess) -> tui.Frame {
  var pane = tui.Pane.new(80, 24, 0)
  _ = pane.push(studio.terminal_output().bytes)
  pane.frame(0)
}

pub fn screen(studio: HostProcess) -> Text { frame(studio).text() }

pub fn title(studio: HostProcess) -> Text { screen(studio).lines()[0] }

pub fn bottom_row(studio: HostProcess) -> Text { screen(studio).lines()[23] }

pub fn bottom_rows(studio: HostProcess) -> List<Text> {
  screen(studio).lines()[22..].map(row => Text(row.trim()))
}

pub fn printed(path: Str) -> Text { run_command("{path} --print").stdout }

// The names in the folder that the studio is started in. The simulated machine has one there too.
pub fn names_here() -> List<Text> {
  scenarios.main_host().run_function(() => io.list_names(".") catch e { panic("{e}") })
}

// Does something to the files behind the studio's back.
pub fn meanwhile(change: fn() fails io.Error) {
  scenarios.main_host().run_function(() => change() catch e { panic("{e}") })
}

test "a size over the limit is refused, with a message that gives the limit" {
  (option, size) = (each("--width", "--height"), each("1001", "1000000000000", "9".repeat(30)))
  with_studio(() => {
    result = run_command("art {option} {size}")
    expect result.exit_code == 2
    expect result.stderr.contains(option) and result.stderr.contains("1 to 1000")
    expect read_file_bytes("art") is none
  })
}

test "a canvas may be as large as the limit, and a resize stops there" {
  with_studio(() => {
    expect screen(open("large --width 1000 --height 1000")).contains("of 1000×1000")
    studio = open("art --width 996 --height 3")
    press(studio, "z{shift_right}\rw", "Saved")
    expect screen(studio).contains("of 1000×3")
  })
}

test "a work that's over the limit opens, prints and saves whole, and can't grow that side" {
  with_studio(() => {
    var wide = Artwork(1200, 3)
    wide.layers[0].grid.set(Point(1199, 0), cell.Cell('Z', none, none))
    write_file("art", bytes.encode(wide))
    row = " ".repeat(1199) + "Z\n"
    expect printed("art") == row
    studio = open("art")
    press(studio, "z{right}{down}\rw", "Saved")
    expect screen(studio).contains("of 1200×4") and printed("art") == row
    press(studio, "z{left}\r", "of 1199×4")
  })
}

fn make_first_banner() {
  studio = open("welcome.art --width 30 --height 3")
  type_keys(studio, "g{down}{down}\rc{left}{left}\r")
  type_keys(studio, "r{to_far_corner}\r")
  type_keys(studio, "{home}{up}{right}{right}t<(/{esc}")
  type_keys(studio, "{left}v{left}{left}s")
  type_keys(studio, "s\rh{end}{left}{left}\r")
  type_keys(studio, "{home}{shift_right}tWelcome, club!{esc}")
  leave(studio, "weq")
}

test "the README's first banner" {
  with_studio(() => {
    make_first_banner()
    expect read_file("welcome.art.ans") == """
      \x1b[96m╔════════════════════════════╗
      ║ <(/   Welcome, club!   \\)> ║
      ╚════════════════════════════╝\x1b[0m

      """
  })
}

const motd = "\x1b[31mHi\x1b[0m \x1b[44m  \x1b[0m\n\n  \x1b[38;5;208m*\n\n"

test "--from starts an unsaved work of the picture's size" {
  with_studio(() => {
    write_file("motd", motd)
    studio = open("new.art --from motd")
    expect ["Layer 1 (1/1)", "new.art *", "of 5×3"].all(text => title(studio).contains(text))
    expect not screen(studio).contains("skipped")
    press(studio, "q", "Save before you quit?")
    expect read_file_bytes("new.art") is none
    leave(studio, "y")
    expect printed("new.art") == "\x1b[31mHi \x1b[44m  \x1b[49m\n\n  \x1b[38;5;208m*\x1b[0m\n"
  })
}

test "a size that's given with --from keeps the top left, and is unsaved even if that's blank" {
  (text, size, shown, kept) = each(
    (motd, "--width 2 --height 4", "of 2×4", "\x1b[31mHi\x1b[0m\n"),
    ("a\nb", "--width 3", "of 3×2", "a\nb\n"),
    ("\nab", "--height 1", "of 2×1", ""),
  )
  with_studio(() => {
    write_file("source", text)
    studio = open("new.art --from source {size}")
    expect title(studio).contains(shown)
    press(studio, "q", "Save before you quit?")
    leave(studio, "y")
    expect run_command("new.art --print") == CommandResult { stdout: kept }
  })
}

test "the bottom row names the first inexact line, and no control code gets through" {
  with_studio(() => {
    write_file("mixed", "a\tb\x1b[3Cc\r\n\x1b]0;title\x07\x1b[Kx漢e\u{301}z\x1b[3")
    studio = open("new.art --from mixed")
    expect title(studio).contains("of 13×2") and bottom_row(studio).contains("line 2 ")
    leave(studio, "eqn")
    expect not studio.terminal_output().contains("title")
    expect read_file("new.art.ans") == "a       b   c\nx??ez\n"
  })
}

test "a work and its export both come in as that export, and neither changes" {
  source = each("welcome.art.ans", "welcome.art")
  with_studio(() => {
    make_first_banner()
    leave(open("welcome.art"), "ntSecret{esc}hwq")
    before = (read_file_bytes("welcome.art"), read_file_bytes("welcome.art.ans"))
    leave(open("copy.art --from {source}"), "weq")
    expect read_file_bytes("copy.art.ans") == before.1
    expect (read_file_bytes("welcome.art"), read_file_bytes("welcome.art.ans")) == before
  })
}

// Each source that's refused, and the reason. test/run.stet tries a named pipe.
const refusals: List<(Text, Text)> = [
  ("missing", "no such file"),
  ("folder", "it's a folder"),
  ("spaces", "nothing visible"),
  ("long", "over 1000 columns"),
  ("far", "over 1000 columns"),
  ("tall", "over 1000 rows"),
]

fn write_refused_sources() {
  write_file("folder/readme", "")
  write_file("spaces", "  \n \r\n")
  write_file("long", "x".repeat(1001))
  write_file("far", "a\x1b[99999999999999999999Cb")
  write_file("tall", "x\n".repeat(1001))
}

test "--from says why it refuses a source, and creates no file" {
  with_studio(() => {
    write_refused_sources()
    for (source, reason) in refusals {
      result = run_command("new.art --from {source}{each("", " --width 2 --height 2")}")
      expect result.exit_code == 1 and result.stderr.contains(reason)
      expect result.stderr.contains(source) and read_file_bytes("new.art") is none
    }
  })
}

test "I gives the same reasons, and keeps the name to correct" {
  with_studio(() => {
    write_refused_sources()
    studio = open("art")
    for (source, reason) in refusals + [("-", "write ./-")] {
      write_file("{source} mended", "Hello")
      press(studio, "I{source}\r", reason)
      press(studio, " mended\r", "Floating")
      expect screen(studio).lines()[1].starts_with("Hello")
      press(studio, esc, "Pen up")
    }

    leave(studio, "q")
  })
}

test "--from is only for a new file that could be saved, and not for --print" {
  with_studio(() => {
    write_file("motd", motd)
    write_file("folder/readme", "")
    leave(open("welcome.art"), " wq")
    before = read_file_bytes("welcome.art")
    for taken in ["welcome.art", "motd", "folder"] {
      expect run_command("{taken} --from motd").exit_code == 2
    }

    expect read_file_bytes("welcome.art") == before and read_file("motd") == motd
    expect run_command("other.art --from motd --print").exit_code == 2
    result = run_command("nowhere/art --from motd")
    expect result.exit_code == 1 and result.stderr.contains("no such file")
  })
}

test "--from refuses a source that the export would go to, by any name" {
  (new, source) = each(
    ("motd", "motd.ans"),
    ("motd", "old"),
    ("motd", "twin"),
    ("./motd", "club/../motd.ans"),
    ("here/motd", "motd.ans"),
    ("linked", "motd.ans"),
  )
  with_studio(() => {
    write_file("motd.ans", "Hi\n")
    write_file("club/readme", "")
    meanwhile(() => {
      file_details.make_symlink("motd.ans", "old")
      file_details.make_symlink("motd.ans", "linked.ans")
      file_details.make_symlink(".", "here")
      file_details.make_hard_link("motd.ans", "twin")
    })

    before = names_here()
    result = run_command("{new} --from {source}{each("", " --auto-export")}")
    expect result.exit_code == 2 and result.stderr.contains("another name, such as {new}-new")
    expect names_here() == before and read_file("motd.ans") == "Hi\n"
    expect screen(open("new --from {source}")).contains("Hi")
  })
}

test "--from doesn't mind another file where the export goes, and says if the source is missing" {
  with_studio(() => {
    result = run_command("motd --from motd.ans")
    expect result.exit_code == 1 and result.stderr.contains("no such file")
    for file in ["motd.ans", "copy"] { write_file(file, "Hi\n") }
    meanwhile(() => file_details.make_symlink("loop.ans", "loop.ans"))
    for new in ["motd", "loop"] { expect screen(open("{new} --from copy")).contains("Hi") }
  })
}

test "a work from --from is rescued like any other, but not if the studio never opened" {
  with_studio(() => {
    write_file("source", "hi")
    expect run_command("art --from source").stderr.contains("can't use the terminal")
    expect read_file_bytes("art.rescued-1") is none
    hang_up(open("art --from source"))
    expect printed("art.rescued-1") == "hi\n" and read_file_bytes("art") is none
  })
}

test "of two studios that start one new file from a source, the second to save has to ask" {
  with_studio(() => {
    write_file("a", "First")
    write_file("b", "Second")
    (first, second) = (open("art --from a"), open("art --from b"))
    press(first, "w", "Saved")
    press(second, "w", "The file has changed")
    expect printed("art") == "First\n"
  })
}

test "a long line of a sign that joins its neighbor shows whole, as it prints" {
  sign = each("\u{ff9f}", "\u{ff9e}", "\u{e33}", "\u{93e}", "\u{bbe}", "\u{d4e}")
  with_studio(() => {
    studio = open("a --width 40 --height 2")
    press(studio, "g{pasted(sign)}\rl{end}\rw", "Saved")
    expect printed("a") == "{sign.repeat(40)}\n"
    for shown in [studio, open("a")] {
      expect screen(shown).lines()[1] == sign.repeat(40) + "·".repeat(40)
    }
  })
}

const alt_backspace = "{esc}{backspace}"

// Sends the bytes in one piece, and waits until they've been handled.
fn send_together(studio: HostProcess, sent: Str) {
  studio.type_text(sent)
  scenarios.wait(2s)
}

test "Alt and a key doesn't stop me typing, or turn my words into commands" {
  with_studio(() => {
    studio = open("a --width 20 --height 1")
    press(studio, "tWelcome{esc}we", "Exported")
    send_together(studio, "t{alt_backspace}{esc}bhello")
    expect title(studio).contains("Typing")
      and screen(studio).lines()[1].starts_with("Welcomehello")
    expect read_file("a.ans") == "Welcome\n"
    press(studio, "{esc}e", "Exported")
    expect read_file("a.ans") == "Welcomehello\n"
  })
}

test "Alt and a key doesn't close the box that asks for a name" {
  with_studio(() => {
    before = names_here()
    send_together(open("a --width 5 --height 1"), "Wb{alt_backspace}.art\r")
    expect names_here() == ["b.art"] + before
  })
}

// What a terminal sends for each key that Alt can be put before. Esc and [ or O would begin an
// arrow.
fn keys_for_alt() -> List<Text> {
  characters = List.filled_by(128, code => "{Char(u8(code))}") + ["é", "█", "漢"]
  characters.filter(key => key != esc and key is not "[" | "O")
    + [up, down, left, right, home, end, delete, page_down, shift_right, f1, shift_tab, unknown_key]
}

// The keys that lead to each place where text is typed, and type some.
const text_entries: List<Text> = ["tab cd", "Wab cd", "Iab cd", "Nab cd", "ga", "lga", " qWab cd"]

fn looks(studio: HostProcess) -> (List<List<tui.Run>>, (Int, Int)?) {
  shown = frame(studio)
  (shown.runs(), shown.cursor)
}

test "wherever text is typed, Alt with any key does nothing" {
  set_time_limit(120s)
  entry = each(text_entries)
  with_studio(() => {
    before = names_here()
    (studio, without_alt) = (open("art"), open("art"))
    for each_studio in [studio, without_alt] { send_together(each_studio, "{entry}{left}") }
    expected = looks(without_alt)
    for key in keys_for_alt() + ["[", "O"] {
      send_together(studio, "{esc}{key}")
      expect looks(studio) == expected
    }

    // It makes no difference if they come in a burst, or if a read ends between Esc and its key.
    send_together(studio, keys_for_alt().map(key => "{esc}{key}").join("") + "x")
    for piece in [esc, "h{esc}{esc}", "[", "Dy"] {
      studio.type_text(piece)
      scenarios.wait(1ms)
    }

    send_together(without_alt, "xy")
    expect looks(studio) == looks(without_alt) and names_here() == before
  })
}

test "wherever text is typed, Esc ends it, alone or with another Esc" {
  (entry, escape) = (each(text_entries), each(esc, "{esc}{esc}"))
  with_studio(() => {
    studio = open("art")
    send_together(studio, "{entry}{escape}")
    expect not screen(studio).contains("esc close") and not title(studio).contains("Typing")
  })
}

test "anywhere else, Alt and a key is Esc and then that key" (seed: u64) {
  places = ["", "d", "l", "v", "v\r", "z", "c", "lC", "s", "?", "q", "t{ctrl_c}", "Wtaken\r"]
  var rng = random.new(seed)
  keys = keys_for_alt().filter(key => key != ctrl_z)  // That one would suspend the studio.
  with_studio(() => {
    write_file("taken", "")
    (place, key) = (places[rng.below(places.size)], keys[rng.below(keys.size)])
    ways: List<List<Text>> = [["{esc}{key}"], [esc, key]]
    shown = ways.map(pieces => {
      meanwhile(() => io.remove("art"))
      studio = open("art --width 20 --height 9")
      send_together(studio, " {place}")
      for sent in pieces { send_together(studio, sent) }
      looks(studio)
    })

    expect shown[0] == shown[1]
  })
}

test "an arrow that the terminal itself marks with Alt still leaps, also while I'm typing" {
  mode = each("", "t", "v")
  with_studio(() => { press(open("art"), "{mode}{alt_right}", "9,1 of") })
}

const small_canvas = Area { corner: Point(0, 1), width: 12, height: 3 }

const all_red = "rrrrrrrrrrrr|rrrrrrrrrrrr|rrrrrrrrrrrr"

const no_background = "............|............|............"

fn open_with_red_background(width: Int = 12, height: Int = 3) -> HostProcess {
  studio = open("art --width {width} --height {height}")
  press(studio, "C{right}{right}\r", "none on 1  effect")
  studio
}

fn backgrounds_after(studio: HostProcess, keys: Str, area: Area = small_canvas) -> Text {
  type_keys(studio, keys)
  scenarios.wait(1s)
  screens.backgrounds(frame(studio), area)
}

test "a typed space shows its background" {
  with_studio(() => {
    studio = open_with_red_background()
    expect backgrounds_after(studio, "ta b{esc}") == "rrr.........|............|............"
  })
}

test "a backdrop of spaces shows, and does again after a redo and when the file is opened" {
  with_studio(() => {
    studio = open_with_red_background()
    expect backgrounds_after(studio, "g \rf") == all_red
    expect backgrounds_after(studio, "u") == no_background
    expect backgrounds_after(studio, "U") == all_red
    leave(studio, "wq")
    expect backgrounds_after(open("art"), "") == all_red
  })
}

test "a backdrop shows through the layer above it, until it's hidden" {
  with_studio(() => {
    studio = open_with_red_background()
    expect backgrounds_after(studio, "g \rfnC{left}{left}\rtH i{esc}") == all_red
    expect screen(studio).lines()[1].starts_with("H i ")
    expect backgrounds_after(studio, "[h") == no_background
    expect screen(studio).lines()[1].starts_with("H i ")
  })
}

test "a shape of spaces shows while it's being placed" {
  with_studio(() => {
    studio = open_with_red_background()
    expect backgrounds_after(studio, "g \rR{right}{right}{down}")
      == "rrr.........|rrr.........|............"
    expect backgrounds_after(studio, esc) == no_background
  })
}

test "a stamp's spaces show on the shelf, and while it floats" {
  with_studio(() => {
    studio = open_with_red_background()
    below_title = Area { corner: Point(0, 2), width: 80, height: 19 }
    shelf = backgrounds_after(studio, "ta b  {esc}{home}v{right.repeat(4)}ss", below_title)
    expect shelf.contains("rrrrr") and shelf.count("r") == 5
    expect backgrounds_after(studio, "\r{down}") == "rrrrr.......|..rrrrr.....|............"
  })
}

test "a backdrop reaches the edges of the screen" {
  with_studio(() => {
    studio = open_with_red_background(200, 50)
    on_screen = Area { corner: Point(0, 1), width: 80, height: 20 }
    for keys in ["g \rf", end, page_down] {
      expect backgrounds_after(studio, keys, on_screen).count("r") == 80 * 20
    }
  })
}

test "selected spaces stand out from a backdrop" {
  with_studio(() => {
    studio = open_with_red_background()
    expect backgrounds_after(studio, "g \rfv{right}") == "##rrrrrrrrrr|rrrrrrrrrrrr|rrrrrrrrrrrr"
    expect backgrounds_after(studio, esc) == all_red
  })
}

test "a selection shows where it's empty" {
  with_studio(() => {
    studio = open("art --width 12 --height 3")
    expect backgrounds_after(studio, "v{right.repeat(3)}{down}")
      == "####........|####........|............"
    expect backgrounds_after(studio, esc) == no_background
  })
}
