// These tests run the real main on a simulated machine, with a terminal and a disk.
import extra/tui
import server/scenarios {
  CommandResult, HostProcess, becomes_true, read_file, read_file_bytes, run_command, set_disk_fault,
  start_command, write_file,
}

with scenarios

const leave_full_screen = "\x1b[?1049l"

fn with_studio(scene: fn()) { scenarios.run(main, autostart: false, scene) }

fn screen(studio: HostProcess) -> Text {
  var pane = tui.Pane.new(80, 24, 0)
  _ = pane.push(studio.terminal_output().bytes)
  pane.frame(0).text()
}

// Types the keys, and waits for the screen to show the text.
fn press(studio: HostProcess, keys: Str, expected: Str) {
  studio.type_text(keys)
  expect becomes_true(5s, () => screen(studio).contains(expected))
}

fn open(arguments: Str) -> HostProcess {
  studio = start_command(arguments, has_terminal: true)
  press(studio, "", "Pen up")
  studio
}

fn leave(studio: HostProcess, keys: Str) {
  studio.type_text(keys)
  expect studio.wait_for_exit(5s) == 0
  expect studio.terminal_output().contains(leave_full_screen)
}

test "q quits at once if nothing has changed, and the terminal is put back" {
  with_studio(() => {
    leave(open("art"), " uq")
    expect read_file_bytes("art") is none
  })
}

test "Ctrl-C isn't a success" {
  with_studio(() => {
    studio = open("art")
    studio.type_text("\x03")
    expect studio.wait_for_exit(5s) == 130
  })
}

test "the terminal is put back after SIGTERM" {
  with_studio(() => {
    studio = open("art")
    studio.signal(:term)
    expect studio.wait_for_exit(5s) == 143
    expect studio.terminal_output().contains(leave_full_screen)
  })
}

test "it says so if there's no terminal" {
  with_studio(() => {
    result = run_command("art")
    expect result.exit_code == 1 and result.stderr.contains("can't use the terminal")
  })
}

test "the work opens again with its size, layers and stamps" {
  with_studio(() => {
    studio = open("art --width 9 --height 2")
    press(studio, " vsnNTitle\rtHello\x1b", "art *")
    press(studio, "w", "Saved")
    leave(studio, "q")

    again = open("art")
    expect ["Hello", "Title (2/2)", "of 9×2"].all(text => screen(again).contains(text))
    press(again, "s", "1. 1×1")
  })
}

test "quitting with unsaved work asks first" {
  (quit, answer) = (each("q", "\x03"), each("y", "n"))
  with_studio(() => {
    studio = open("art")
    press(studio, "tHello\x1b{quit}", "Save before you quit?")
    leave(studio, answer)
    expect screen(open("art")).contains("Hello") == (answer == "y")
  })
}

test "a save that fails keeps the earlier file, and the studio stays open" {
  with_studio(() => {
    studio = open("art")
    press(studio, " w", "Saved")
    earlier = read_file_bytes("art")
    set_disk_fault(:full)
    press(studio, "tHello\x1bqy", "Couldn't save")
    expect read_file_bytes("art") == earlier
    set_disk_fault(:ok)
    leave(studio, "qy")
    expect screen(open("art")).contains("Hello")
  })
}

test "of two studios that save one file at once, one has to ask before it overwrites" {
  with_studio(() => {
    (first, second) = (open("art"), open("art"))
    first.type_text("tFirst\x1bw")
    second.type_text("tSecond\x1bw")
    scenarios.wait(5s)
    (asker, own, other) = if screen(first).contains("Saved") {
      (second, "Second", "First")
    } else {
      (first, "First", "Second")
    }

    expect screen(asker).contains("Overwrite") and screen(open("art")).contains(other)
    press(asker, "y", "Saved")
    expect screen(open("art")).contains(own)
  })
}

test "a file that isn't an artwork is refused, and so is a wrong size" {
  with_studio(() => {
    write_file("notes", "not art")
    expect run_command("notes") == CommandResult {
      exit_code: 1,
      stderr: "textart: notes isn't a textart file, or it's damaged\n",
    }

    expect run_command("art --width 0").exit_code == 2
    leave(open("art"), "wq")
    expect run_command("art --height 5").exit_code == 2
  })
}

test "the export has the visible layers, and is the same from the studio and from --print" {
  with_studio(() => {
    write_file("/club/readme", "")
    studio = open("/club/art")
    press(studio, "c\x1b[C\x1b[C\rtHi all\x1bn he", "Exported")
    leave(studio, "qy")
    expected = "\x1b[31mHi all\x1b[0m\n"
    expect read_file("/club/art.ans") == expected
    expect run_command("/club/art --print") == CommandResult { stdout: expected }
    expect run_command("/club/art --print --width 3").exit_code == 2
    expect run_command("missing --print").exit_code == 1
  })
}

test "an export that fails says so" {
  with_studio(() => {
    studio = open("art")
    set_disk_fault(:full)
    press(studio, " e", "Couldn't export")
  })
}

test "a signal's unsaved work is rescued, without replacing an earlier rescue" {
  with_studio(() => {
    for word in ["First", "Second"] {
      studio = open("art")
      press(studio, "t{word}", word)
      studio.signal(:term)
      expect studio.wait_for_exit(5s) == 143
      expect studio.terminal_output().contains("your unsaved work is in")
    }

    expect run_command("art.rescued-1 --print").stdout == "First\n"
    expect run_command("art.rescued-2 --print").stdout == "Second\n"
    expect read_file_bytes("art") is none
  })
}

test "a new file's folder has to exist" {
  with_studio(() => {
    result = run_command("nowhere/art")
    expect result.exit_code == 1 and result.stderr.contains("no such file or folder")
  })
}

test "the README's first banner" {
  (up, down, right, left) = ("\x1b[A", "\x1b[B", "\x1b[C", "\x1b[D")
  (home, end, page_down, shift_right) = ("\x1b[H", "\x1b[F", "\x1b[6~", "\x1b[1;2C")
  with_studio(() => {
    studio = open("welcome.art --width 30 --height 3")
    studio.type_text("g{down}{down}\rc{left}{left}\r")
    studio.type_text("r{end}{page_down}\r")
    studio.type_text("{home}{up}{right}{right}t<(/\x1b")
    studio.type_text("{left}v{left}{left}s")
    studio.type_text("s\rh{end}{left}{left}\r")
    studio.type_text("{home}{shift_right}tWelcome, club!\x1b")
    leave(studio, "weq")
    expect read_file("welcome.art.ans") == """
      \x1b[96m╔════════════════════════════╗
      ║ <(/   Welcome, club!   \\)> ║
      ╚════════════════════════════╝\x1b[0m

      """
  })
}
