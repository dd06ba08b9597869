// Opening a work or starting a new one, and what's refused on the command line.
import file_details
import server/scenarios { CommandResult, run_command, start_command, write_file }
import /test/key_codes { esc }
import ../main { leave, open, press, screen, with_studio }

with scenarios

test "it says so if there's no terminal" {
  with_studio(() => {
    result = run_command("art")
    expect result.exit_code == 1 and result.stderr.contains("can't use the terminal")
  })
}

test "a file that isn't an artwork is refused, and so is a wrong size" {
  with_studio(() => {
    write_file("notes", "not art")
    expect run_command("notes") == CommandResult {
      exit_code: 1,
      stderr: "textart: notes isn't a textart file, or it's damaged. "
        + "To bring in colored text, use textart NEW --from notes\n",
    }

    expect run_command("art --width 0").exit_code == 2
    leave(open("art"), "wq")
    expect run_command("art --height 5").exit_code == 2
  })
}

test "a new file's folder has to exist" {
  with_studio(() => {
    result = run_command("nowhere/art")
    expect result.exit_code == 1 and result.stderr.contains("no such file or folder")
  })
}

test "a new file that could never be saved is refused before anything is painted" {
  path = each("read_only/art", "art/")
  with_studio(() => {
    scenarios.main_host().run_function(() => {
      file_details.make_folder("read_only", 0o555) catch e { panic("{e}") }
    })

    studio = start_command(path, has_terminal: true)
    expect studio.wait_for_exit(5s) == 1
    expect studio.terminal_output().contains(path)
  })
}

test "a work that couldn't be saved again opens with a warning, and no other does" {
  (file_mode, folder_mode) = (each(0o644, 0o444), each(0o755, 0o555))
  with_studio(() => {
    write_file("club/readme", "")
    leave(open("club/art"), "tHello{esc}wq")
    scenarios.main_host().run_function(() => {
      file_details.chmod("club/art", file_mode) catch e { panic("{e}") }
      file_details.chmod("club", folder_mode) catch e { panic("{e}") }
    })

    studio = open("club/art")
    expect screen(studio).contains("Hello")
    has_warned = screen(studio).contains("won't be able to save")
    press(studio, "xw", if has_warned { "Couldn't save" } else { "Saved" })
    expect has_warned == (file_mode == 0o444 or folder_mode == 0o555)
  })
}
