// The boxes that open over the canvas.
import extra/term_ui as ui
import ./app { App }
import ./geometry { Point }
import ./grid { Grid }
import ./styles

pub fn show(edit app: App) {
  match app.dialog else return {
    :stamps(selected) => stamp_shelf(edit app, selected)
    :layer_name(typed) => layer_name(edit app, typed)
  }
}

fn close_on_escape(edit app: App) {
  if ui.is_pressed(:escape, help: "close") { app.dialog = none }
  ui.key_help()
}

fn stamp_shelf(edit app: App, was_selected: Size) {
  stamps = app.studio.workspace.artwork.stamps
  ui.dialog("stamps", "Stamps", width: :percent(90), height: :percent(75), () => {
    if stamps.is_empty() {
      ui.text("There are no stamps yet. Select something with v, and keep it with s.")
      ui.spacer()
    } else {
      var selected = was_selected
      ui.row(height: :fill, gap: 2, () => {
        selected = ui.list("shelf", stamps.size, selected, width: :fixed(14), i => {
          ui.label("{i + 1}. {stamps[i].width}×{stamps[i].height}")
        })

        picture(stamps[selected])
      })

      app.dialog = :stamps(selected)
      if ui.is_pressed(:char('x'), help: "delete") { app.run(:act(:remove_stamp(selected))) }
      if ui.is_pressed(:enter, help: "use") {
        app.dialog = none
        app.run(:act(:use_stamp(selected)))
      }
    }

    close_on_escape(edit app)
  })
}

fn picture(grid: Grid) {
  ui.canvas((edit frame) => {
    for y in 0..frame.rows {
      frame.put_row(0, y, List.filled_by(frame.columns, x => styles.cell_run(grid.at(Point(x, y)))))
    }
  })
}

fn layer_name(edit app: App, take typed: Text) {
  ui.dialog("layer name", "Name this layer", gap: 1, () => {
    is_entered = ui.text_input("name", edit typed)
    app.dialog = :layer_name(typed)
    if is_entered {
      app.dialog = none
      if not typed.is_blank() { app.run(:act(:layer(:rename(typed.trim())))) }
    }

    close_on_escape(edit app)
  })
}
