// Saving to the work's own file.
import server/scenarios { read_file_bytes, set_disk_fault }
import /test/key_codes { ctrl_s, esc, home, left }
import ../main { leave, open, press, printed, screen, title, type_keys, with_studio }

with scenarios

test "the work opens again with its size, layers and stamps" {
  with_studio(() => {
    studio = open("art --width 9 --height 2")
    press(studio, " vsnNTitle\rtHello{esc}", "art *")
    press(studio, "w", "Saved")
    leave(studio, "q")

    again = open("art")
    expect ["Hello", "Title (2/2)", "of 9×2"].all(text => screen(again).contains(text))
    press(again, "s", "1. 1×1")
  })
}

test "a save that fails keeps the earlier file, and the studio stays open" {
  with_studio(() => {
    studio = open("art")
    press(studio, " w", "Saved")
    earlier = read_file_bytes("art")
    set_disk_fault(:full)
    press(studio, "tHello{esc}qy", "Couldn't save")
    expect read_file_bytes("art") == earlier
    set_disk_fault(:ok)
    leave(studio, "qy")
    expect screen(open("art")).contains("Hello")
  })
}

test "of two studios that save one file at once, one has to ask before it overwrites" {
  with_studio(() => {
    (first, second) = (open("art"), open("art"))
    type_keys(first, "tFirst{esc}")
    type_keys(second, "tSecond{esc}")
    for studio in [first, second] { studio.type_text("w") }
    scenarios.wait(5s)
    (asker, own, other) = if screen(first).contains("Saved") {
      (second, "Second", "First")
    } else {
      (first, "First", "Second")
    }

    expect screen(asker).contains("Overwrite") and screen(open("art")).contains(other)
    press(asker, "y", "Saved")
    expect screen(open("art")).contains(own)
  })
}

test "a save leaves out a size or a shape that hasn't been confirmed" {
  with_studio(() => {
    studio = open("a --width 5 --height 1")
    press(studio, "tabc{esc}z{left.repeat(3)}{ctrl_s}", "Saved a")
    expect title(studio).contains("Resizing") and title(studio).contains("of 2×1")
    expect screen(studio).lines()[1].starts_with("ab·") and printed("a") == "abc\n"
    press(studio, "{esc}R{home}", "draw it")
    press(studio, ctrl_s, "Saved a")
    expect screen(studio).lines()[1].starts_with("████ ·") and printed("a") == "abc\n"
    leave(studio, "{esc}q")
  })
}
