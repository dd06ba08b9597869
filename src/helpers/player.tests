// Helpers that type keys into the view, with no terminal.
import random
import extra/term_ui as ui
import extra/tui
import /test/key_codes {
  backspace, down, end, esc, home, left, page_down, right, shift_right, shift_up, up,
}
import ../app { App }
import ../artwork { Artwork }
import ../grid { Grid }
import ../keys
import ../view
import ./pictures { artwork_of, sketch }

pub data Player { app: App, session: ui.Session }

pub fn Player.new(width: Int, height: Int) -> Player {
  Player { app: App("art", Artwork(width, height)), session: ui.Session.new((80, 24)) }
}

pub fn Player.with_picture(grid: Grid, screen_size: (Int, Int)) -> Player {
  Player { app: App("art", artwork_of([grid])), session: ui.Session.new(screen_size) }
}

// Types the keys, and returns the screen.
pub fn Player.press(edit self, typed: Str) -> ignorable tui.Frame {
  @session.send_keys(typed, uses_alt: false)
  @session.render((edit provider) => with ui.View = edit provider { view.show(edit @app) })
}

pub fn Player.canvas(self) -> Text { sketch(@app.studio.workspace.artwork.flattened()) }

// The title bar, the pen's settings and the hints take four of the screen's rows.
pub const rows_of_bars = 4

// The screens on which the charts and the help have to work.
pub type WideEnough = Int where 40 <= it <= 90

pub type TallEnough = Int where 3 <= it <= 24  // A dialog's border takes two rows.

// The keys that aren't single characters, with the most useful ones repeated.
const special_keys: List<Text> = [
  right,
  right,
  down,
  down,
  left,
  up,
  shift_right,
  shift_up,
  home,
  end,
  page_down,
  "\r",
  "\r",
  "\r",
  esc,
  esc,
  backspace,
]

pub fn random_key(edit rng: random.Rng) -> Text {
  choices = special_keys + keys.bindings(:pen_up).map(binding => binding.key.replace("space", " "))
  choices[rng.below(choices.size)]
}
