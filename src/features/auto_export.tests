// Exporting with each save.
import bytes
import file_details
import server/scenarios { HostProcess, read_file, run_command, write_file }
import /test/key_codes { ctrl_c, ctrl_s, esc, home, pasted, right }
import ../artwork { Artwork }
import ../main {
  bottom_row, bottom_rows, hang_up, leave, meanwhile, names_here, open, press, printed, title,
  type_keys, with_studio,
}

with scenarios

fn type_hi_with_auto_export() -> HostProcess {
  studio = open("a.art --width 5 --height 1 --auto-export")
  press(studio, "tHi{esc}", "a.art *")
  studio
}

test "--auto-export exports after w and Ctrl-S, and names both files" {
  with_studio(() => {
    studio = type_hi_with_auto_export()
    expect read_file("a.art.ans") is none
    press(studio, "w", "Exported")
    expect read_file("a.art.ans") == "Hi\n"
    expect bottom_rows(studio) == ["Saved a.art", "Exported a.art.ans"]
    press(studio, "t!", "stop typing")
    press(studio, ctrl_s, "Exported")
    expect read_file("a.art.ans") == "Hi!\n" and title(studio).contains("Typing")
  })
}

test "a floating selection is exported where it's saved, and still floats" {
  with_studio(() => {
    studio = type_hi_with_auto_export()
    press(studio, "{home}v{right}\r{right}{ctrl_s}", "Exported")
    expect read_file("a.art.ans") == "Hi\n" and title(studio).contains("Floating")
    press(studio, "\r", "Pen up")
    press(studio, "w", "Exported")
    expect read_file("a.art.ans") == " Hi\n"
  })
}

test "a save on the way out exports, and the option isn't stored in the work" {
  with_studio(() => {
    leave(type_hi_with_auto_export(), "qy")
    expect read_file("a.art.ans") == "Hi\n"
    leave(open("a.art"), "xwq")
    expect printed("a.art") == " i\n" and read_file("a.art.ans") == "Hi\n"
  })
}

test "a save under another name exports under just that name" {
  with_studio(() => {
    before = names_here()
    leave(type_hi_with_auto_export(), each("Wb.art\rq", "qWb.art\r"))
    expect names_here() == ["b.art", "b.art.ans"] + before and read_file("b.art.ans") == "Hi\n"
  })
}

test "a save under the work's own name replaces its export, and a new name's follows a link" {
  with_studio(() => {
    write_file("a.art.ans", "earlier")
    meanwhile(() => file_details.make_symlink("motd", "b.art.ans"))
    leave(type_hi_with_auto_export(), "W./a.art\rWb.art\rq")
    expect read_file("a.art.ans") == "Hi\n" and read_file("motd") == "Hi\n"
  })
}

test "if the export fails on the way out, the save counts, and the studio stays open to say so" {
  (keys, name) =
    each(("qy", "a.art"), ("qWa.art\r", "a.art"), ("qWb.art\r", "b.art"), ("qWnotes\ry", "notes"))
  with_studio(() => {
    studio = type_hi_with_auto_export()
    write_file("notes", "plain text")
    write_file("{name}.ans/readme", "")
    press(studio, keys, "Saved")
    expect studio.wait_for_exit(1s) is none and not title(studio).contains("*")
    expect bottom_rows(studio) == ["Saved {name}", "Couldn't export \"{name}.ans\": it's a folder"]
    expect printed(name) == "Hi\n"
    leave(studio, "q")
  })
}

test "q finishes a quit that the export held up, whatever Ctrl-C had interrupted" {
  with_studio(() => {
    write_file("a.art.ans/readme", "")
    studio = type_hi_with_auto_export()
    press(studio, "{each("t", "l", "v", "z", "{home}v\r")}{ctrl_c}y", "it's a folder")
    leave(studio, "q")
    expect printed("a.art") == "Hi\n"
  })
}

test "after a failed export, q is a letter if I've gone back to typing or wasn't quitting" {
  with_studio(() => {
    write_file("a.art.ans/readme", "")
    press(type_hi_with_auto_export(), each("t{ctrl_c}y!q", "t!{ctrl_s}q"), "Hi!q")
  })
}

test "a save's export doesn't replace a saved work, not even the one that was just left" {
  with_studio(() => {
    studio = open("a.ans --auto-export")
    press(studio, "tHi{esc}wt!{esc}Wa\r", "the work saved in a.ans")
    leave(studio, "wq")
    expect printed("a.ans") == "Hi\n" and printed("a") == "Hi!\n"
  })
}

test "a save that's declined exports nothing, until it's confirmed" {
  with_studio(() => {
    studio = type_hi_with_auto_export()
    press(studio, "w", "Exported")
    write_file("a.art", bytes.encode(Artwork(2, 2)))
    press(studio, "t!{esc}w", "Overwrite it?")
    studio.type_text(esc)
    scenarios.wait(1s)
    expect read_file("a.art.ans") == "Hi\n"
    press(studio, "wy", "Exported")
    expect read_file("a.art.ans") == "Hi!\n"
  })
}

test "a rescue exports nothing, and nor does a quit without a save" {
  with_studio(() => {
    before = names_here()
    hang_up(type_hi_with_auto_export())
    leave(type_hi_with_auto_export(), "qn")
    leave(open("a.art.rescued-1 --auto-export"), "q")
    expect names_here() == ["a.art.rescued-1"] + before
  })
}

test "of two studios that save one file at once, just the one that succeeds exports" {
  with_studio(() => {
    (first, second) = (open("art --auto-export"), open("art --auto-export"))
    type_keys(first, "tFirst{esc}")
    type_keys(second, "tSecond{esc}")
    for studio in [first, second] { studio.type_text("w") }
    scenarios.wait(5s)
    kept = printed("art")
    expect read_file("art.ans") == kept
    press(if kept == "First\n" { second } else { first }, "y", "Exported")
    expect printed("art") != kept and read_file("art.ans") == printed("art")
  })
}

test "--auto-export is in the help, and isn't for --print" {
  with_studio(() => {
    expect run_command("--help").stdout.contains("--auto-export")
    leave(open("a.art"), "wq")
    result = run_command("a.art --print --auto-export")
    expect result.exit_code == 2 and result.stderr.contains("doesn't take --auto-export")
  })
}

test "overwriting another writer's file on the way out exports, and the studio stays open" {
  with_studio(() => {
    studio = open("a --width 5 --height 1 --auto-export")
    press(studio, "tHi{esc}", "a *")
    write_file("a", "notes\n")
    press(studio, "qy", "Overwrite it?")
    expect read_file("a.ans") is none
    press(studio, "y", "Exported")
    expect studio.wait_for_exit(1s) is none and read_file("a.ans") == "Hi\n"
    expect bottom_rows(studio) == ["Saved a", "Exported a.ans"]
    leave(studio, "q")
  })
}

test "a stray paste neither hides why there's no export nor takes back the quit" {
  with_studio(() => {
    write_file("a.art.ans/readme", "")
    studio = type_hi_with_auto_export()
    press(studio, "l{ctrl_c}y", "Saved")
    press(studio, pasted("x"), "Text can only be pasted")
    expect bottom_row(studio) == "Couldn't export \"a.art.ans\": it's a folder"
    leave(studio, "q")
  })
}
