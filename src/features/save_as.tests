// Saving under another name, with W.
import file_details
import io
import server/scenarios { becomes_true, read_file, read_file_bytes, write_file }
import /test/key_codes { backspace, ctrl_c, delete, esc, home, right }
import ../helpers/mishaps { Mishap, open_and_lose_folder }
import ../main {
  hang_up, leave, meanwhile, open, press, printed, screen, title, type_keys, with_studio,
}

with scenarios

test "after a save under another name, the title, saving and the export follow it" {
  with_studio(() => {
    leave(open("a.art"), "tA{esc}wq")
    before = read_file_bytes("a.art")
    studio = open("a.art")
    press(studio, "{right}tB{esc}Wb.art\r", "Saved b.art")
    expect title(studio).contains(" b.art ") and not title(studio).contains("*")
    press(studio, "tC{esc}we", "Exported")
    expect printed("b.art") == "ABC\n" and read_file("b.art.ans") == "ABC\n"
    expect read_file_bytes("a.art") == before and read_file("a.art.ans") is none
    press(studio, "uuq", "Save before you quit?")
    expect screen(studio).lines()[1].trim() == "A"
  })
}

test "saving over another file asks first" {
  decline = each("n", esc)
  with_studio(() => {
    write_file("notes.txt", "plain text")
    studio = open("a.art")
    press(studio, "thi{esc}Wnotes.txt\r", "Replace it?")
    studio.type_text(decline)
    scenarios.wait(1s)
    expect read_file("notes.txt") == "plain text" and title(studio).contains(" a.art * ")
    press(studio, "Wnotes.txt\ry", "Saved notes.txt")
    expect printed("notes.txt") == "hi\n" and read_file_bytes("a.art") is none
  })
}

test "saving under the work's own name asks nothing" {
  with_studio(() => {
    studio = open("a.art")
    press(studio, "th{esc}wti{esc}W./a.art\r", "Saved a.art")
    expect becomes_true(5s, () => printed("a.art") == "hi\n")
  })
}

test "when something else has written the file, both versions can be kept" {
  with_studio(() => {
    (first, second) = (open("w.art"), open("w.art"))
    press(first, "tA{esc}w", "Saved")
    press(second, "tB{esc}w", "The file has changed")
    expect screen(second).contains("W save as")
    press(second, "Wmine.art\r", "Saved mine.art")
    expect printed("w.art") == "A\n" and printed("mine.art") == "B\n"
  })
}

test "work whose folder has gone can be saved elsewhere on the way out, at the second try" {
  with_studio(() => {
    studio = open_and_lose_folder()
    press(studio, "q", "W save as")
    press(studio, "Wgone/b.art\r", "no such file")
    expect title(studio).contains(" art/w.art * ")
    leave(studio, "{home}{delete.repeat(5)}\r")
    expect printed("b.art") == "hi\n"
  })
}

test "whatever becomes of its folder, work can be saved elsewhere, while drawing or quitting" {
  (mishap, first_key) = (each(Mishap.all), each("", "w", "q", ctrl_c))
  (name, place) = each(("b.art", "b.art"), ("../home/ann/b.art", "/home/ann/b.art"))
  with_studio(() => {
    write_file("art/readme", "")
    studio = open("art/w.art")
    press(studio, "th{esc}w", "Saved")
    meanwhile(() => mishap.befall("art"))
    is_quitting = first_key == "q" or first_key == ctrl_c
    leave(studio, "ti{esc}{first_key}W{name}\r{if is_quitting { "" } else { "q" }}")
    expect printed(place) == "hi\n"
  })
}

test "Esc, an empty name or declining takes back the save and the quit" {
  keys = each("b.art{esc}", "\r", "notes.txt\rn", "notes.txt\r{esc}", "gone/b.art\r{esc}")
  with_studio(() => {
    write_file("notes.txt", "plain text")
    studio = open("a.art")
    press(studio, "th{esc}qW{keys}ti{esc}", "hi")
    expect title(studio).contains(" a.art * ") and read_file("notes.txt") == "plain text"
    expect read_file_bytes("a.art") is none and read_file_bytes("b.art") is none

    // Nor does a later save quit.
    press(studio, "Wb.art\r", "Saved b.art")
    expect studio.wait_for_exit(1s) is none
  })
}

test "saving as to quit still quits if there's a question on the way" {
  (keys, place) =
    each(("notes.txt\ry", "notes.txt"), ("./a.art\ry", "a.art"), ("./a.art\rWb.art\r", "b.art"))
  with_studio(() => {
    studio = open("a.art")
    for file in ["a.art", "notes.txt"] { write_file(file, "someone else's") }
    leave(studio, "thi{esc}qW{keys}")
    expect printed(place) == "hi\n"
  })
}

test "a name that can't be saved under says why, and a name with spaces is kept as it is" {
  (name, reason) = each(("club", "it's a folder"), ("-", "write ./-"), ("club/readme/a", "folder"))
  with_studio(() => {
    write_file("club/readme", "")
    studio = open("a.art")
    press(studio, "thi{esc}W{name}\r", reason)
    press(studio, "{backspace.repeat(name.size)} my art \r", "Saved")
    expect read_file_bytes(" my art ") is not none
  })
}

test "a hard link to the work is its own file, until a save has parted them" {
  with_studio(() => {
    studio = open("a.art")
    press(studio, "th{esc}w", "Saved")
    meanwhile(() => file_details.make_hard_link("a.art", "twin"))
    press(studio, "ti{esc}", "a.art *")
    press(studio, "Wtwin\r", "Saved a.art")
    press(studio, "Wtwin\r", "Replace it?")
  })
}

test "a name that comes to lead to the work's own file during the question is an ordinary save" {
  with_studio(() => {
    write_file("notes.txt", "plain text")
    studio = open("a.art")
    press(studio, "thi{esc}Wnotes.txt\r", "Replace it?")
    meanwhile(() => io.rename("notes.txt", "a.art"))
    meanwhile(() => file_details.make_symlink("a.art", "notes.txt"))
    press(studio, "y", "The file has changed")
    expect read_file("a.art") == "plain text"
  })
}

test "of two studios that save under one new name at once, one has to ask" {
  with_studio(() => {
    (first, second) = (open("a.art"), open("b.art"))
    type_keys(first, "tFirst{esc}")
    type_keys(second, "tSecond{esc}")
    for studio in [first, second] { studio.type_text("Wc.art\r") }
    scenarios.wait(5s)
    (asker, kept) = if printed("c.art") == "First\n" { (second, first) } else { (first, second) }
    expect screen(asker).contains("Replace it?") and screen(kept).contains("Saved c.art")
  })
}

test "the rescue and the check for other writers follow the new name" {
  with_studio(() => {
    studio = open("a.art")
    press(studio, "th{esc}Wb.art\r", "Saved")
    write_file("b.art", "someone else's")
    press(studio, "ti{esc}w", "The file has changed")
    hang_up(studio)
    expect printed("b.art.rescued-1") == "hi\n" and read_file_bytes("a.art.rescued-1") is none
  })
}
