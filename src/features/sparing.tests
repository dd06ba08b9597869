// With --auto-export, a new name's export doesn't replace a file that's already there.
import io
import server/scenarios { HostProcess, read_file, write_file }
import /test/key_codes { ctrl_s, esc, home, right }
import ../main {
  bottom_row, bottom_rows, leave, meanwhile, open, press, printed, title, with_studio,
}

with scenarios

test "a save under another name doesn't export over a file that it hasn't asked about" {
  (quit, is_taken) = (each("", "q"), each(false, true))
  with_studio(() => {
    write_file("motd.ans", "Hi\n")
    if is_taken { write_file("motd", "plain text") }
    studio = open("new --from motd.ans --auto-export")
    press(studio, "x{quit}Wmotd\r{if is_taken { "y" } else { "" }}", "Saved motd")
    expect bottom_row(studio).contains("motd.ans exists. To replace it, press e.")
    expect printed("motd") == " i\n" and read_file("motd.ans") == "Hi\n"
    leave(studio, "eq")
    expect read_file("motd.ans") == " i\n"
  })
}

fn spare_old_export() -> HostProcess {
  write_file("motd.ans", "Old\n")
  studio = open("new --from motd.ans --auto-export")
  press(studio, "Wmotd\r", "Not exported")
  studio
}

test "later saves spare the file that W spared, until e replaces it" {
  with_studio(() => {
    studio = spare_old_export()
    for keys in ["x{ctrl_s}", "w", "Wmotd\r"] {
      press(studio, home, "all keys")
      press(studio, keys, "Saved motd")
      expect printed("motd") == " ld\n" and read_file("motd.ans") == "Old\n"
      expect bottom_row(studio) == "Not exported, since motd.ans exists. To replace it, press e."
    }

    press(studio, "e", "Exported")
    expect read_file("motd.ans") == " ld\n"
    press(studio, "{right}xw", "Saved motd")
    expect read_file("motd.ans") == "  d\n"
  })
}

test "a spared file holds up a quit, and only a new run's save replaces it" {
  with_studio(() => {
    studio = spare_old_export()
    studio.type_text("xqy")
    expect studio.wait_for_exit(1s) is none and not title(studio).contains("*")
    leave(studio, "q")
    expect read_file("motd.ans") == "Old\n"
    leave(open("motd --auto-export"), "wq")
    expect read_file("motd.ans") == " ld\n"
  })
}

test "once a spared file has gone, saves export as usual" {
  with_studio(() => {
    studio = spare_old_export()
    meanwhile(() => io.rename("motd.ans", "keep.ans"))
    press(studio, "w", "Exported")
    expect read_file("motd.ans") == "Old\n"
    leave(studio, "xwq")
    expect read_file("motd.ans") == " ld\n" and read_file("keep.ans") == "Old\n"
  })
}

test "a new name whose export failed is spared too, and the next name starts afresh" {
  with_studio(() => {
    write_file("b.ans/readme", "")
    studio = open("a --width 5 --height 1 --auto-export")
    press(studio, "tHi{esc}Wb\r", "Saved b")
    expect bottom_rows(studio) == ["Saved b", "Couldn't export \"b.ans\": it's a folder"]
    meanwhile(() => io.remove_tree("b.ans"))
    write_file("b.ans", "Old\n")
    press(studio, "w", "Not exported")
    expect read_file("b.ans") == "Old\n"
    expect bottom_row(studio) == "Not exported, since b.ans exists. To replace it, press e."
    press(studio, "Wc\r", "Exported")
    expect read_file("c.ans") == "Hi\n"
  })
}
