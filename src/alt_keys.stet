// Tells Alt and a key from Esc and then that key. A terminal sends the same bytes for both, so it's
// Alt if they arrive together.
//
// term_ui can read these as Alt everywhere or nowhere, and the studio needs both, since Alt is Esc
// unless text is being typed. So it reads them as two keys, and this brackets them with
// two pretend keys.
import screen_io { ScreenIo }
import tasks
import extra/term_ui as ui
import extra/tui

// Nobody presses these. `sent` is what a terminal would send for each.
pub table PretendKey | sent: Str     | mods: tui.Mods {
  alt_down           | "\x1b[27;15u" | :super_ctrl_alt
  alt_up             | "\x1b[27;16u" | :super_ctrl_alt_shift
}

pub fn pretend_key_of(event: tui.Event) -> PretendKey? {
  PretendKey.all.first_where(key => event == :key(:escape, key.mods))
}

// Unlike a bare Esc, this can't be the start of another key, so term_ui doesn't wait for more.
const escape = "\x1b[27u"

// What the terminal has sent that hasn't been passed on yet.
pub shared type Unread {
  parser: tui.InputParser = tui.InputParser.new(ui.Options {}.max_paste_bytes),
  has_escape: Bool = false,  // An Esc has been parsed, and what came with it hasn't.
}

pub fn Unread.new() -> Unread { Unread {} }

pub port Input {
  patience() -> Duration
  receive(bytes: [u8]?) -> List<u8>
}

pub Unread is Input {
  // How long to wait for the rest of a key.
  fn patience(self) -> Duration { @parser.next_timeout() else forever }

  // Takes more bytes, or none if they didn't come in time. Returns the keys that are now complete.
  fn receive(edit self, bytes: [u8]?) -> List<u8> {
    if bytes is some(more) { @parser.push(more) } else { @parser.flush() }
    var output = List<u8>()
    while @parser.next_without_alt() is some(event) {
      is_escape = event is :key(:escape, :plain)
      is_alt = @has_escape and not is_escape and event is :key(_, _) | :unknown(_)
      if is_alt { output.extend(PretendKey.alt_down.sent) }
      if @has_escape { output.extend(escape) }
      if event is :paste(text) {
        output.extend("\x1b[200~{text}\x1b[201~")
      } else if not is_escape and not may_be_unfinished(event) {
        output.extend(@parser.last_bytes())
      }

      if is_alt { output.extend(PretendKey.alt_up.sent) }
      @has_escape = is_escape
    }

    if @has_escape and not @parser.is_waiting() {
      output.extend(escape)
      @has_escape = false
    }

    output
  }
}

// These mean nothing to the studio, and term_ui could take the next key for the rest of one.
fn may_be_unfinished(event: tui.Event) -> Bool {
  event is :unknown(_) | :key(:char('[' | 'O'), :alt)
}

// The terminal, with the pretend keys in its input.
pub data BracketingScreen {}

pub BracketingScreen is ScreenIo {
  forward size, palette, is_full_screen, hold, release, draw, write, wait_for_resize, suspend

  fn read(self, max_bytes: Size) -> ScreenIo.read {
    patience = Input.patience()
    match tasks.limit_waits(patience, () => ScreenIo.read(max_bytes)) {
      :bytes(more) => :bytes(Input.receive(more))
      :timed_out if patience != forever => :bytes(Input.receive(none))
      other => other
    }
  }
}
