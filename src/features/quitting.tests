// Quitting, and the question about unsaved work.
import server/scenarios { read_file, read_file_bytes, run_command, set_disk_fault, write_file }
import /test/key_codes { ctrl_c, esc, home }
import ../main { leave, leave_full_screen, open, press, screen, with_studio }

with scenarios

test "q quits at once if nothing has changed, and the terminal is put back" {
  with_studio(() => {
    leave(open("art"), " uq")
    expect read_file_bytes("art") is none
  })
}

test "Ctrl-C isn't a success" {
  with_studio(() => {
    studio = open("art")
    studio.type_text(ctrl_c)
    expect studio.wait_for_exit(5s) == 130
  })
}

test "the terminal is put back after SIGTERM" {
  with_studio(() => {
    studio = open("art")
    studio.signal(:term)
    expect studio.wait_for_exit(5s) == 143
    expect studio.terminal_output().contains(leave_full_screen)
  })
}

test "quitting with unsaved work asks first" {
  (quit, answer) = (each("q", ctrl_c), each("y", "n"))
  with_studio(() => {
    studio = open("art")
    press(studio, "tHello{esc}{quit}", "Save before you quit?")
    leave(studio, answer)
    expect screen(open("art")).contains("Hello") == (answer == "y")
  })
}

test "quitting asks after a failed save, even if the change has been undone" {
  with_studio(() => {
    studio = open("art")
    press(studio, "tHello{esc}{home}w", "Saved")
    set_disk_fault(:error_after(1))  // The file is replaced, and then its folder can't be synced.
    press(studio, "xw", "Couldn't save")
    set_disk_fault(:ok)
    press(studio, "uq", "Save before you quit?")
    leave(studio, "y")
    expect run_command("art --print").stdout == "Hello\n"
  })
}

test "Esc takes back a quit, and the work is still there and still unsaved" {
  quit = each("q", ctrl_c)
  with_studio(() => {
    studio = open("art")
    press(studio, "tHello{esc}{quit}", "Save before you quit?")
    press(studio, esc, "Hello")
    press(studio, "t, club{esc}", "Hello, club")
    press(studio, quit, "Save before you quit?")
  })
}

test "saving to quit doesn't quit or overwrite if something else has written the file" {
  with_studio(() => {
    studio = open("art")
    write_file("art", "someone else's")
    press(studio, "tHello{esc}qy", "Overwrite it?")
    press(studio, "{esc}q", "Save before you quit?")
    expect read_file("art") == "someone else's"
  })
}
