// README.md's examples.
import server/scenarios { read_file }
import /test/key_codes { down, end, esc, home, left, right, shift_right, to_far_corner, up }
import ../main { leave, open, press, printed, screen, type_keys, with_studio }

with scenarios

pub fn make_first_banner() {
  studio = open("welcome.art --width 30 --height 3")
  type_keys(studio, "g{down}{down}\rc{left}{left}\r")
  type_keys(studio, "r{to_far_corner}\r")
  type_keys(studio, "{home}{up}{right}{right}t<(/{esc}")
  type_keys(studio, "{left}v{left}{left}s")
  type_keys(studio, "s\rh{end}{left}{left}\r")
  type_keys(studio, "{home}{shift_right}tWelcome, club!{esc}")
  leave(studio, "weq")
}

test "the README's first banner" {
  with_studio(() => {
    make_first_banner()
    expect read_file("welcome.art.ans") == """
      \x1b[96m╔════════════════════════════╗
      ║ <(/   Welcome, club!   \\)> ║
      ╚════════════════════════════╝\x1b[0m

      """
  })
}

test "the commands that the README gives after that banner" {
  with_studio(() => {
    make_first_banner()
    banner = read_file("welcome.art.ans")
    expect screen(open("welcome.art")).contains("Welcome, club!")
    expect banner == printed("welcome.art")
    press(open("welcome.art --auto-export"), "w", "Exported welcome.art.ans")
    expect screen(open("copy.art --from welcome.art.ans")).contains("Welcome, club!")
  })
}
