// The boxes that can be open over the canvas. dialog_view.stet draws them.
import ./cell { CellPart }
import ./ink { Ink }

// What the studio does once a save has succeeded. Each question on the way carries this along.
pub type AfterSave = stay | quit

// Each dialog holds the choice that hasn't been confirmed yet.
pub type Dialog =
  | stamps(selected: Size)
  | layer_name(typed: Text)
  | ink(CellPart, draft: Ink)
  | help
  | unsaved
  | overwrite(AfterSave)
  | save_as(typed: Text, problem: Text, AfterSave)
  | replace(name: Text, AfterSave)
  | bring_in(typed: Text, problem: Text)
