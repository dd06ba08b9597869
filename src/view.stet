// The screen: a title bar, the canvas, the pen's settings, and two rows of hints.
import unicode
import extra/term_ui as ui
import extra/tui { Run }
import ./app { App }
import ./canvas_view
import ./dialog_view
import ./fill { Respects }
import ./keys
import ./notice { Notice }
import ./studio { Mode, Outlook, Studio }
import ./styles
import ./workspace { Workspace }

// This runs several times for each key, so only its handlers act on the app.
pub fn show(edit app: App) {
  title_bar(app)
  canvas_view.show(app.studio, edit app.scroll)
  ui.styled_text(pen_settings(app.studio), wraps: false)
  bottom_rows(app.notice, app.studio.mode)
  dialog_view.show(edit app)
  ui.on_event(event => app.handle(event))

  // The order matters. Alt goes first, so that Alt-Ctrl-C is ignored while text is being typed.
  ui.intercept_keys(event => app.absorb_alt(event) or ask_on_ctrl_c(edit app, event))
  if app.has_quit { ui.quit() }
}

// Ctrl-C would otherwise end the program at once. Returns whether it asked.
fn ask_on_ctrl_c(edit app: App, event: tui.Event) -> Bool {
  should_ask = event is :key(:char('c'), :ctrl) and app.has_unsaved_work()
  if should_ask { app.run(:quit) }
  should_ask
}

fn title_bar(app: App) {
  Outlook { canvas, pen } = app.studio.outlook()
  ui.row(gap: 2, padding: (1, 0), style: styles.chosen, () => {
    ui.label(mode_name(app.studio.mode), style: tui.Style { bold: true })
    ui.label(layer_summary(app.studio.workspace), width: :fill)
    name = unicode.truncate_start(app.file.path.display(), 22)
    ui.label(if app.has_unsaved_work() { "{name} *" } else { name })
    ui.label("{pen.x + 1},{pen.y + 1} of {canvas.width}×{canvas.height}")
  })
}

fn layer_summary(workspace: Workspace) -> Text {
  layer = workspace.artwork.layers[workspace.layer]
  state = if layer.is_visible { "" } else { ", hidden" }
  "{layer.name} ({workspace.layer + 1}/{workspace.artwork.layers.size}{state})"
}

fn mode_name(mode: Mode) -> Text {
  match mode {
    :pen_up => "Pen up"
    :pen_down => "Pen down"
    :shaping(shape, _) => shape.label
    :typing(_) => "Typing"
    :selecting(_) => "Selecting"
    :floating(_) => "Floating"
    :resizing(_, _) => "Resizing"
  }
}

fn pen_settings(studio: Studio) -> List<Run> {
  var runs: List<Run> = [caption(" ink ")]
  runs += styles.ink_sample(studio.ink)
  runs + [
    caption("  effect "),
    Run { text: studio.ink.effect.label },
    caption("  brush "),
    Run { text: studio.brush.name },
    caption("  fill by "),
    Run { text: respects_name(studio.respects) },
  ]
}

fn respects_name(respects: Respects) -> Text {
  var names = List<Text>()
  if respects.character { names.push("char") }
  if respects.foreground { names.push("fg") }
  if respects.background { names.push("bg") }
  if names.is_empty() { "nothing" } else { names.join("+") }
}

fn caption(text: Str) -> Run { Run { text, style: styles.muted } }

fn bottom_rows(notice: Notice, mode: Mode) {
  match notice.messages.size {
    0 => ui.column(height: :fixed(2), () => hints(mode))
    1 => ui.column(height: :fixed(2), () => ui.text(notice.text(), style: styles.warning))

    // This takes all the rows that it needs, so that a long name can't hide a failed export.
    else => ui.text(notice.text(), style: styles.warning)
  }
}

// Shows as many of the mode's keys as fit.
fn hints(mode: Mode) {
  ui.canvas((edit frame) => {
    var column = 1, row = 0
    for binding in keys.bindings(mode) {
      width = binding.key.size + 1 + binding.help.size
      if column + width > frame.columns { (column, row) = (1, row + 1) }
      frame.put(column, row, binding.key, styles.accent)
      frame.put(column + binding.key.size + 1, row, binding.help, styles.plain)
      column += width + 2
    }
  })
}
