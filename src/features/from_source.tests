// Starting a work from a source, with --from.
import file_details
import server/scenarios { CommandResult, read_file, read_file_bytes, run_command, write_file }
import /test/key_codes { esc }
import ../main {
  bottom_row, hang_up, leave, meanwhile, names_here, open, press, printed, screen, title,
  with_studio,
}
import ./readme { make_first_banner }

with scenarios

const motd = "\x1b[31mHi\x1b[0m \x1b[44m  \x1b[0m\n\n  \x1b[38;5;208m*\n\n"

test "--from starts an unsaved work of the picture's size" {
  with_studio(() => {
    write_file("motd", motd)
    studio = open("new.art --from motd")
    expect ["Layer 1 (1/1)", "new.art *", "of 5×3"].all(text => title(studio).contains(text))
    expect not screen(studio).contains("skipped")
    press(studio, "q", "Save before you quit?")
    expect read_file_bytes("new.art") is none
    leave(studio, "y")
    expect printed("new.art") == "\x1b[31mHi \x1b[44m  \x1b[49m\n\n  \x1b[38;5;208m*\x1b[0m\n"
  })
}

test "a size that's given with --from keeps the top left, and is unsaved even if that's blank" {
  (text, size, shown, kept) = each(
    (motd, "--width 2 --height 4", "of 2×4", "\x1b[31mHi\x1b[0m\n"),
    ("a\nb", "--width 3", "of 3×2", "a\nb\n"),
    ("\nab", "--height 1", "of 2×1", ""),
  )
  with_studio(() => {
    write_file("source", text)
    studio = open("new.art --from source {size}")
    expect title(studio).contains(shown)
    press(studio, "q", "Save before you quit?")
    leave(studio, "y")
    expect run_command("new.art --print") == CommandResult { stdout: kept }
  })
}

test "the bottom row names the first inexact line, and no control code gets through" {
  with_studio(() => {
    write_file("mixed", "a\tb\x1b[3Cc\r\n\x1b]0;title\x07\x1b[Kx漢e\u{301}z\x1b[3")
    studio = open("new.art --from mixed")
    expect title(studio).contains("of 13×2") and bottom_row(studio).contains("line 2 ")
    leave(studio, "eqn")
    expect not studio.terminal_output().contains("title")
    expect read_file("new.art.ans") == "a       b   c\nx??ez\n"
  })
}

test "a work and its export both come in as that export, and neither changes" {
  source = each("welcome.art.ans", "welcome.art")
  with_studio(() => {
    make_first_banner()
    leave(open("welcome.art"), "ntSecret{esc}hwq")
    before = (read_file_bytes("welcome.art"), read_file_bytes("welcome.art.ans"))
    leave(open("copy.art --from {source}"), "weq")
    expect read_file_bytes("copy.art.ans") == before.1
    expect (read_file_bytes("welcome.art"), read_file_bytes("welcome.art.ans")) == before
  })
}

test "--from is only for a new file that could be saved, and not for --print" {
  with_studio(() => {
    write_file("motd", motd)
    write_file("folder/readme", "")
    leave(open("welcome.art"), " wq")
    before = read_file_bytes("welcome.art")
    for taken in ["welcome.art", "motd", "folder"] {
      expect run_command("{taken} --from motd").exit_code == 2
    }

    expect read_file_bytes("welcome.art") == before and read_file("motd") == motd
    expect run_command("other.art --from motd --print").exit_code == 2
    result = run_command("nowhere/art --from motd")
    expect result.exit_code == 1 and result.stderr.contains("no such file")
  })
}

test "--from refuses a source that the export would go to, by any name" {
  (new, source) = each(
    ("motd", "motd.ans"),
    ("motd", "old"),
    ("motd", "twin"),
    ("./motd", "club/../motd.ans"),
    ("here/motd", "motd.ans"),
    ("linked", "motd.ans"),
  )
  with_studio(() => {
    write_file("motd.ans", "Hi\n")
    write_file("club/readme", "")
    meanwhile(() => {
      file_details.make_symlink("motd.ans", "old")
      file_details.make_symlink("motd.ans", "linked.ans")
      file_details.make_symlink(".", "here")
      file_details.make_hard_link("motd.ans", "twin")
    })

    before = names_here()
    result = run_command("{new} --from {source}{each("", " --auto-export")}")
    expect result.exit_code == 2 and result.stderr.contains("another name, such as {new}-new")
    expect names_here() == before and read_file("motd.ans") == "Hi\n"
    expect screen(open("new --from {source}")).contains("Hi")
  })
}

test "--from doesn't mind another file where the export goes, and says if the source is missing" {
  with_studio(() => {
    result = run_command("motd --from motd.ans")
    expect result.exit_code == 1 and result.stderr.contains("no such file")
    for file in ["motd.ans", "copy"] { write_file(file, "Hi\n") }
    meanwhile(() => file_details.make_symlink("loop.ans", "loop.ans"))
    for new in ["motd", "loop"] { expect screen(open("{new} --from copy")).contains("Hi") }
  })
}

test "a work from --from is rescued like any other, but not if the studio never opened" {
  with_studio(() => {
    write_file("source", "hi")
    expect run_command("art --from source").stderr.contains("can't use the terminal")
    expect read_file_bytes("art.rescued-1") is none
    hang_up(open("art --from source"))
    expect printed("art.rescued-1") == "hi\n" and read_file_bytes("art") is none
  })
}

test "of two studios that start one new file from a source, the second to save has to ask" {
  with_studio(() => {
    write_file("a", "First")
    write_file("b", "Second")
    (first, second) = (open("art --from a"), open("art --from b"))
    press(first, "w", "Saved")
    press(second, "w", "The file has changed")
    expect printed("art") == "First\n"
  })
}
