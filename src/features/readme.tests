// README.md's examples.
import server/scenarios { read_file }
import /test/key_codes { down, end, esc, home, left, right, shift_right, to_far_corner, up }
import ../main { leave, open, type_keys, with_studio }

with scenarios

pub fn make_first_banner() {
  studio = open("welcome.art --width 30 --height 3")
  type_keys(studio, "g{down}{down}\rc{left}{left}\r")
  type_keys(studio, "r{to_far_corner}\r")
  type_keys(studio, "{home}{up}{right}{right}t<(/{esc}")
  type_keys(studio, "{left}v{left}{left}s")
  type_keys(studio, "s\rh{end}{left}{left}\r")
  type_keys(studio, "{home}{shift_right}tWelcome, club!{esc}")
  leave(studio, "weq")
}

test "the README's first banner" {
  with_studio(() => {
    make_first_banner()
    expect read_file("welcome.art.ans") == """
      \x1b[96m╔════════════════════════════╗
      ║ <(/   Welcome, club!   \\)> ║
      ╚════════════════════════════╝\x1b[0m

      """
  })
}
