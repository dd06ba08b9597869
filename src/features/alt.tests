// Alt and a key, which a terminal sends as Esc together with that key.
import io
import random
import extra/tui
import server/scenarios { HostProcess, read_file, write_file }
import /test/key_codes {
  alt_right, backspace, ctrl_c, ctrl_z, delete, down, end, esc, f1, home, left, page_down, right,
  shift_right, shift_tab, unknown_key, up,
}
import ../main { frame, meanwhile, names_here, open, press, screen, title, with_studio }

with scenarios

const alt_backspace = "{esc}{backspace}"

// Sends the bytes in one piece, and waits until they've been handled.
fn send_together(studio: HostProcess, sent: Str) {
  studio.type_text(sent)
  scenarios.wait(2s)
}

test "Alt and a key doesn't stop me typing, or turn my words into commands" {
  with_studio(() => {
    studio = open("a --width 20 --height 1")
    press(studio, "tWelcome{esc}we", "Exported")
    send_together(studio, "t{alt_backspace}{esc}bhello")
    expect title(studio).contains("Typing")
      and screen(studio).lines()[1].starts_with("Welcomehello")
    expect read_file("a.ans") == "Welcome\n"
    press(studio, "{esc}e", "Exported")
    expect read_file("a.ans") == "Welcomehello\n"
  })
}

test "Alt and a key doesn't close the box that asks for a name" {
  with_studio(() => {
    before = names_here()
    send_together(open("a --width 5 --height 1"), "Wb{alt_backspace}.art\r")
    expect names_here() == ["b.art"] + before
  })
}

// What a terminal sends for each key that Alt can be put before. Esc and [ or O would begin an
// arrow.
fn keys_for_alt() -> List<Text> {
  characters = List.filled_by(128, code => "{Char(u8(code))}") + ["é", "█", "漢"]
  characters.filter(key => key != esc and key is not "[" | "O")
    + [up, down, left, right, home, end, delete, page_down, shift_right, f1, shift_tab, unknown_key]
}

// The keys that lead to each place where text is typed, and type some.
const text_entries: List<Text> = ["tab cd", "Wab cd", "Iab cd", "Nab cd", "ga", "lga", " qWab cd"]

fn looks(studio: HostProcess) -> (List<List<tui.Run>>, (Int, Int)?) {
  shown = frame(studio)
  (shown.runs(), shown.cursor)
}

test "wherever text is typed, Alt with any key does nothing" {
  set_time_limit(120s)
  entry = each(text_entries)
  with_studio(() => {
    before = names_here()
    (studio, without_alt) = (open("art"), open("art"))
    for each_studio in [studio, without_alt] { send_together(each_studio, "{entry}{left}") }
    expected = looks(without_alt)
    for key in keys_for_alt() + ["[", "O"] {
      send_together(studio, "{esc}{key}")
      expect looks(studio) == expected
    }

    // It makes no difference if they come in a burst, or if a read ends between Esc and its key.
    send_together(studio, keys_for_alt().map(key => "{esc}{key}").join("") + "x")
    for piece in [esc, "h{esc}{esc}", "[", "Dy"] {
      studio.type_text(piece)
      scenarios.wait(1ms)
    }

    send_together(without_alt, "xy")
    expect looks(studio) == looks(without_alt) and names_here() == before
  })
}

test "wherever text is typed, Esc ends it, alone or with another Esc" {
  (entry, escape) = (each(text_entries), each(esc, "{esc}{esc}"))
  with_studio(() => {
    studio = open("art")
    send_together(studio, "{entry}{escape}")
    expect not screen(studio).contains("esc close") and not title(studio).contains("Typing")
  })
}

test "anywhere else, Alt and a key is Esc and then that key" (seed: u64) {
  places = ["", "d", "l", "v", "v\r", "z", "c", "lC", "s", "?", "q", "t{ctrl_c}", "Wtaken\r"]
  var rng = random.new(seed)
  keys = keys_for_alt().filter(key => key != ctrl_z)  // That one would suspend the studio.
  with_studio(() => {
    write_file("taken", "")
    (place, key) = (places[rng.below(places.size)], keys[rng.below(keys.size)])
    ways: List<List<Text>> = [["{esc}{key}"], [esc, key]]
    shown = ways.map(pieces => {
      meanwhile(() => io.remove("art"))
      studio = open("art --width 20 --height 9")
      send_together(studio, " {place}")
      for sent in pieces { send_together(studio, sent) }
      looks(studio)
    })

    expect shown[0] == shown[1]
  })
}

test "an arrow that the terminal itself marks with Alt still leaps, also while I'm typing" {
  mode = each("", "t", "v")
  with_studio(() => { press(open("art"), "{mode}{alt_right}", "9,1 of") })
}

test "Alt-Ctrl-C is ignored while I'm typing, and elsewhere asks before it quits" {
  with_studio(() => {
    studio = open("a --width 5 --height 1")
    send_together(studio, "ta{esc}{ctrl_c}b")
    expect title(studio).contains("Typing") and screen(studio).lines()[1].starts_with("ab ")
    press(studio, esc, "Pen up")
    send_together(studio, "{esc}{ctrl_c}")
    expect screen(studio).contains("Save before you quit?")
  })
}
