// Draws the open dialog, and handles its keys.
import extra/term_ui as ui
import extra/tui { Run }
import ./app { App }
import ./cell { CellPart }
import ./dialog { AfterSave }
import ./grid { Grid }
import ./ink { Ink }
import ./keys
import ./pickers
import ./styles
import ./viewport

pub fn show(edit app: App) {
  match app.dialog else return {
    :stamps(selected) => stamp_shelf(edit app, selected)
    :layer_name(typed) => layer_name(edit app, typed)
    :ink(cell_part, draft) => ink_picker(edit app, cell_part, draft)
    :help => help(edit app)
    :unsaved => unsaved(edit app)
    :overwrite(next) => overwrite(edit app, next)
    :save_as(typed, problem, next) => save_as(edit app, typed, problem, next)
    :replace(name, next) => replace_other(edit app, name, next)
    :bring_in(typed, problem) => bring_in(edit app, typed, problem)
  }
}

fn close_on_escape(edit app: App) {
  if ui.is_pressed(:escape, help: "close") { app.dialog = none }
  ui.key_help()
}

fn stamp_shelf(edit app: App, was_selected: Size) {
  stamps = app.studio.workspace.artwork.stamps
  ui.dialog("stamps", "Stamps", width: :percent(90), height: :percent(75), () => {
    if stamps.is_empty() {
      ui.text("There are no stamps yet. Select something with v, and keep it with s.")
      ui.spacer()
    } else {
      var selected = was_selected
      ui.row(height: :fill, gap: 2, () => {
        selected = ui.list("shelf", stamps.size, selected, width: :fixed(14), i => {
          ui.label("{i + 1}. {stamps[i].width}×{stamps[i].height}")
        })

        picture(stamps[selected])
      })

      app.dialog = :stamps(selected)
      if ui.is_pressed(:char('x'), help: "delete") { app.run(:act(:remove_stamp(selected))) }
      if ui.is_pressed(:enter, help: "use") {
        app.dialog = none
        app.run(:act(:use_stamp(selected)))
      }
    }

    close_on_escape(edit app)
  })
}

fn picture(grid: Grid) {
  ui.with_size((columns, rows) => {
    viewport.draw_cells(columns, rows, point => styles.cell_run(grid.at(point)))
  })
}

fn layer_name(edit app: App, take typed: Text) {
  ui.dialog("layer name", "Name this layer", gap: 1, () => {
    is_entered = ui.text_input("name", edit typed)
    app.dialog = :layer_name(typed)
    if is_entered {
      app.dialog = none
      if not typed.is_blank() { app.run(:act(:layer(:rename(typed.trim())))) }
    }

    close_on_escape(edit app)
  })
}

fn ink_picker(edit app: App, cell_part: CellPart, take draft: Ink) {
  ui.dialog("ink", "The ink's {cell_part.name}", width: :fixed(76), gap: 1, () => {
    match cell_part {
      :character => pickers.glyph_chart(edit draft.glyph)
      :foreground => pickers.color_chart(edit draft.foreground)
      :background => pickers.color_chart(edit draft.background)
    }

    ui.styled_text(styles.ink_sample(draft))
    if cell_part is :character {
      ui.label("You can also type or paste any character.", style: styles.muted)
    }

    app.dialog = :ink(cell_part, draft)
    if ui.is_pressed(:enter, help: "choose") {
      app.studio.ink = draft
      app.dialog = none
    }

    close_on_escape(edit app)
  })
}

const help_introduction = "Arrows move the pen, and leap with Shift. Home, End, Page Up and Page Down go to the edges. Shapes and selections start at the pen."
const key_column_width = 24

fn help(edit app: App) {
  ui.dialog("help", "Keys", width: :fixed(78), () => ui.with_size(height: :fit, (width, _) => {
    // Two gaps and the hint take three rows.
    height = tui.wrap([Run { text: help_introduction }], width).size + key_rows(width) + 3
    ui.with_size(height: :at_most(height), (_, room) => {
      // A scroll keeps a column for its bar even if there's nothing to scroll.
      if room >= height { return help_page(edit app, width) }
      ui.scroll("keys", () => help_page(edit app, width - 2))
    })
  }))
}

// How many rows the keys take, in as many whole columns as fit in this width.
fn key_rows(width: Int) -> Size {
  keys.bindings(:pen_up).size.ceil_div(max(width / key_column_width, 1))
}

fn help_page(edit app: App, width: Int) {
  ui.column(gap: 1, () => {
    ui.text(help_introduction)
    rows = key_rows(width)
    ui.canvas(height: :fixed(rows), (edit frame) => {
      for i, binding in keys.bindings(:pen_up) {
        frame.put(key_column_width * (i / rows), i % rows, binding.key.pad_start(5), styles.accent)
        frame.append(" {binding.help}", styles.plain)
      }
    })

    close_on_escape(edit app)
  })
}

fn unsaved(edit app: App) {
  ui.dialog("unsaved", "Unsaved work", width: :fixed(56), gap: 1, () => {
    ui.text("Save before you quit?")
    if ui.is_pressed(:char('y'), help: "save and quit") { app.save(:own_file(:ask), :quit) }
    offer_save_as(edit app, :quit)
    if ui.is_pressed(:char('n'), help: "discard and quit") { app.has_quit = true }
    close_on_escape(edit app)
  })
}

fn overwrite(edit app: App, next: AfterSave) {
  ui.dialog("overwrite", "The file has changed", gap: 1, () => {
    ui.text("Overwrite it? Something else has written it since you opened or saved it.")
    if ui.is_pressed(:char('y'), help: "overwrite") { app.save(:own_file(:overwrite), next) }
    offer_save_as(edit app, next)
    close_on_escape(edit app)
  })
}

// This has a line of its own, since the dialog's hints would call the key shift+w.
fn offer_save_as(edit app: App, next: AfterSave) {
  ui.styled_text([Run { text: "W", style: styles.accent }, Run { text: " save as another file" }])
  if ui.is_pressed(:char('W')) { app.dialog = :save_as("", "", next) }
}

// Returns whether Enter was pressed. `problem` is why the last try failed, if there was one.
fn file_name_input(edit typed: Text, problem: Str) -> Bool {
  is_entered = ui.text_input("file name", edit typed)
  if not problem.is_empty() { ui.text(problem, style: styles.warning) }
  is_entered
}

fn save_as(edit app: App, take typed: Text, problem: Str, next: AfterSave) {
  ui.dialog("save as", "Save as", gap: 1, () => {
    is_entered = file_name_input(edit typed, problem)
    app.dialog = :save_as(typed, problem, next)
    if is_entered { app.save(:typed_name(typed, :ask), next) }
    close_on_escape(edit app)
  })
}

fn replace_other(edit app: App, name: Str, next: AfterSave) {
  ui.dialog("replace", "Another file has that name", gap: 1, () => {
    ui.text("Replace it? What {name} holds now would be lost.")
    if ui.is_pressed(:char('y'), help: "replace") { app.save(:typed_name(name, :replace), next) }
    if ui.is_pressed(:char('n'), help: "keep it") { app.dialog = none }
    close_on_escape(edit app)
  })
}

fn bring_in(edit app: App, take typed: Text, problem: Str) {
  ui.dialog("bring in", "Bring in colored text or another work", gap: 1, () => {
    is_entered = file_name_input(edit typed, problem)
    app.dialog = :bring_in(typed, problem)
    if is_entered { app.bring_in(typed) }
    close_on_escape(edit app)
  })
}
