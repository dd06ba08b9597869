// The sources that neither --from nor I will read.
import server/scenarios { read_file_bytes, run_command, write_file }
import /test/key_codes { esc }
import ../main { leave, open, press, screen, with_studio }

with scenarios

// Each source that's refused, and the reason. test/run.stet tries a named pipe.
const refusals: List<(Text, Text)> = [
  ("missing", "no such file"),
  ("folder", "it's a folder"),
  ("spaces", "nothing visible"),
  ("long", "over 1000 columns"),
  ("far", "over 1000 columns"),
  ("tall", "over 1000 rows"),
]

fn write_refused_sources() {
  write_file("folder/readme", "")
  write_file("spaces", "  \n \r\n")
  write_file("long", "x".repeat(1001))
  write_file("far", "a\x1b[99999999999999999999Cb")
  write_file("tall", "x\n".repeat(1001))
}

test "--from says why it refuses a source, and creates no file" {
  with_studio(() => {
    write_refused_sources()
    for (source, reason) in refusals {
      result = run_command("new.art --from {source}{each("", " --width 2 --height 2")}")
      expect result.exit_code == 1 and result.stderr.contains(reason)
      expect result.stderr.contains(source) and read_file_bytes("new.art") is none
    }
  })
}

test "I gives the same reasons, and keeps the name to correct" {
  with_studio(() => {
    write_refused_sources()
    studio = open("art")
    for (source, reason) in refusals + [("-", "write ./-")] {
      write_file("{source} mended", "Hello")
      press(studio, "I{source}\r", reason)
      press(studio, " mended\r", "Floating")
      expect screen(studio).lines()[1].starts_with("Hello")
      press(studio, esc, "Pen up")
    }

    leave(studio, "q")
  })
}
