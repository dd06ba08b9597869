// The backgrounds that the terminal shows, also where they're selected.
import server/scenarios { HostProcess }
import /test/key_codes { down, end, esc, home, left, page_down, right }
import ../geometry { Area, Point }
import ../helpers/screens
import ../main { frame, leave, open, press, screen, type_keys, with_studio }

with scenarios

const small_canvas = Area { corner: Point(0, 1), width: 12, height: 3 }

const all_red = "rrrrrrrrrrrr|rrrrrrrrrrrr|rrrrrrrrrrrr"

const no_background = "............|............|............"

fn open_with_red_background(width: Int = 12, height: Int = 3) -> HostProcess {
  studio = open("art --width {width} --height {height}")
  press(studio, "C{right}{right}\r", "none on 1  effect")
  studio
}

fn backgrounds_after(studio: HostProcess, keys: Str, area: Area = small_canvas) -> Text {
  type_keys(studio, keys)
  scenarios.wait(1s)
  screens.backgrounds(frame(studio), area)
}

test "a typed space shows its background" {
  with_studio(() => {
    studio = open_with_red_background()
    expect backgrounds_after(studio, "ta b{esc}") == "rrr.........|............|............"
  })
}

test "a backdrop of spaces shows, and does again after a redo and when the file is opened" {
  with_studio(() => {
    studio = open_with_red_background()
    expect backgrounds_after(studio, "g \rf") == all_red
    expect backgrounds_after(studio, "u") == no_background
    expect backgrounds_after(studio, "U") == all_red
    leave(studio, "wq")
    expect backgrounds_after(open("art"), "") == all_red
  })
}

test "a backdrop shows through the layer above it, until it's hidden" {
  with_studio(() => {
    studio = open_with_red_background()
    expect backgrounds_after(studio, "g \rfnC{left}{left}\rtH i{esc}") == all_red
    expect screen(studio).lines()[1].starts_with("H i ")
    expect backgrounds_after(studio, "[h") == no_background
    expect screen(studio).lines()[1].starts_with("H i ")
  })
}

test "a shape of spaces shows while it's being placed" {
  with_studio(() => {
    studio = open_with_red_background()
    expect backgrounds_after(studio, "g \rR{right}{right}{down}")
      == "rrr.........|rrr.........|............"
    expect backgrounds_after(studio, esc) == no_background
  })
}

test "a stamp's spaces show on the shelf, and while it floats" {
  with_studio(() => {
    studio = open_with_red_background()
    below_title = Area { corner: Point(0, 2), width: 80, height: 19 }
    shelf = backgrounds_after(studio, "ta b  {esc}{home}v{right.repeat(4)}ss", below_title)
    expect shelf.contains("rrrrr") and shelf.count("r") == 5
    expect backgrounds_after(studio, "\r{down}") == "rrrrr.......|..rrrrr.....|............"
  })
}

test "a backdrop reaches the edges of the screen" {
  with_studio(() => {
    studio = open_with_red_background(200, 50)
    on_screen = Area { corner: Point(0, 1), width: 80, height: 20 }
    for keys in ["g \rf", end, page_down] {
      expect backgrounds_after(studio, keys, on_screen).count("r") == 80 * 20
    }
  })
}

test "selected spaces stand out from a backdrop" {
  with_studio(() => {
    studio = open_with_red_background()
    expect backgrounds_after(studio, "g \rfv{right}") == "##rrrrrrrrrr|rrrrrrrrrrrr|rrrrrrrrrrrr"
    expect backgrounds_after(studio, esc) == all_red
  })
}

test "a selection shows where it's empty" {
  with_studio(() => {
    studio = open("art --width 12 --height 3")
    expect backgrounds_after(studio, "v{right.repeat(3)}{down}")
      == "####........|####........|............"
    expect backgrounds_after(studio, esc) == no_background
  })
}
