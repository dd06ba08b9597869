// The export, from e and from --print.
import unicode
import server/scenarios { CommandResult, read_file, run_command, set_disk_fault, write_file }
import /test/key_codes { esc, right }
import ../artwork { Artwork }
import ../cell
import ../geometry { Point }
import ../helpers/viewer { as_exported }
import ../main { leave, open, press, screen, with_studio }
import ../studio { Studio }

with scenarios

test "the export has the visible layers, and is the same from the studio and from --print" {
  with_studio(() => {
    write_file("/club/readme", "")
    studio = open("/club/art")
    press(studio, "c{right}{right}\rtHi all{esc}n he", "Exported")
    leave(studio, "qy")
    expected = "\x1b[31mHi all\x1b[0m\n"
    expect read_file("/club/art.ans") == expected
    expect run_command("/club/art --print") == CommandResult { stdout: expected }
    expect run_command("/club/art --print --width 3").exit_code == 2
    expect run_command("missing --print").exit_code == 1
  })
}

test "an export replaces the one before it" {
  with_studio(() => {
    leave(open("art"), "ta{esc}etb{esc}eqn")
    expect read_file("art.ans") == "ab\n"
  })
}

test "an export doesn't replace a saved work that has its name" {
  with_studio(() => {
    leave(open("art.ans"), "tHello{esc}wq")
    studio = open("art")
    studio.type_text(" e")
    scenarios.wait(1s)
    expect run_command("art.ans --print") == CommandResult { stdout: "Hello\n" }
    expect screen(studio).contains("Couldn't export")
  })
}

test "an export that fails says so" {
  with_studio(() => {
    studio = open("art")
    set_disk_fault(:full)
    press(studio, " e", "Couldn't export")
  })
}

test "any character that can be typed keeps its own cell and colors in the export" {
  set_time_limit(120s)
  var accepted = 0
  for code in 0..0x20000 {  // The planes above have only wide, invisible and private characters.
    character = Char.of(u32(code)) else continue
    if unicode.category(character) is :unassigned | :private_use { continue }
    var studio = Studio(Artwork(4, 1))
    studio.apply(:start_typing)
    for i, typed in ['a', character, character, 'a'] {
      studio.ink.background = u8(i)
      studio.apply(:write("{typed}")) catch :not_a_glyph { break }
    }

    picture = studio.workspace.artwork.flattened()
    if picture.at(Point(3, 0)) == cell.blank { continue }
    accepted += 1
    expect as_exported(picture).rows[0] == picture.rows[0]
  }

  expect accepted > 30_000
}
