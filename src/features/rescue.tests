// Keeping unsaved work when a signal comes or the terminal closes.
import server/scenarios { read_file, read_file_bytes, run_command, set_disk_fault, write_file }
import ../helpers/mishaps { Mishap, open_and_lose_folder }
import ../main { hang_up, meanwhile, open, press, printed, with_only_setting, with_studio }

with scenarios

test "a signal's unsaved work is rescued, without replacing an earlier rescue" {
  with_studio(() => {
    for word in ["First", "Second"] {
      studio = open("art")
      press(studio, "t{word}", word)
      studio.signal(:term)
      expect studio.wait_for_exit(5s) == 143
      expect studio.terminal_output().contains("your unsaved work is in")
    }

    expect run_command("art.rescued-1 --print").stdout == "First\n"
    expect run_command("art.rescued-2 --print").stdout == "Second\n"
    expect read_file_bytes("art") is none
  })
}

test "work whose folder has gone is rescued to the first free name in the home folder" {
  with_studio(() => {
    write_file("/home/ann/textart.rescued-1", "earlier")
    studio = open_and_lose_folder()
    hang_up(studio)
    expect studio.terminal_output().contains("work is in /home/ann/textart.rescued-2")
    expect printed("/home/ann/textart.rescued-2") == "hi\n"
    expect read_file("/home/ann/textart.rescued-1") == "earlier"
  })
}

test "work whose name leaves no room for a rescue's is rescued to the home folder" {
  with_studio(() => {
    studio = open("w".repeat(246))
    press(studio, "thi", "hi")
    hang_up(studio)
    expect printed("/home/ann/textart.rescued-1") == "hi\n"
  })
}

test "whatever becomes of its folder, unsaved work is where the last message says it is" {
  (mishap, letters, earlier_rescues) = (each(Mishap.all), each(1, 245, 246, 255), each(0, 9))
  with_studio(() => {
    path = "art/{"w".repeat(letters)}"
    write_file("art/readme", "")
    for number in 1..=earlier_rescues {
      if letters <= 245 { write_file("{path}.rescued-{number}", "earlier") }
      write_file("/home/ann/textart.rescued-{number}", "earlier")
    }

    studio = open(path)
    press(studio, "thi", "hi")
    meanwhile(() => mishap.befall("art"))
    hang_up(studio)
    place = studio.terminal_output().cut_text("your unsaved work is in ").1 else ""
    expect printed(place.trim()) == "hi\n"

    // The home folder is only for work that can't go beside its file.
    fits_beside = letters + ".rescued-{earlier_rescues + 1}".size <= 255
    expect place.starts_with("/home/ann/") == (mishap is not :nothing or not fits_beside)
    for number in 1..=earlier_rescues {
      expect read_file("/home/ann/textart.rescued-{number}") == "earlier"
    }
  })
}

test "a rescue that fails says that the work was lost" {
  with_studio(() => {
    studio = open("art")
    press(studio, "tHello", "Hello")
    set_disk_fault(:full)
    studio.signal(:term)
    expect studio.wait_for_exit(5s) == 143
    expect studio.terminal_output().contains("your unsaved work was lost")
  })
}

test "with no home folder, a rescue goes beside the file or says that the work was lost" {
  (mishap, message) = each((Mishap.nothing, "is in art/w.art.rescued-1"), (Mishap.renamed, "lost"))
  with_only_setting(each("USER=ann", "HOME=", "HOME=/gone"), () => {
    write_file("art/readme", "")
    studio = open("art/w.art")
    press(studio, "thi", "hi")
    meanwhile(() => mishap.befall("art"))
    hang_up(studio)
    expect studio.terminal_output().contains(message)
  })
}
