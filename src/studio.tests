import ./helpers/pictures { artwork_of, picture, sketch }

const right = Action.move(:right, :step)
const down = Action.move(:down, :step)

// Returns a studio whose one layer held this picture before these actions.
fn after(start: Str, actions: [Action]) -> Studio {
  var studio = Studio(artwork_of([picture(start)]))
  for action in actions { studio.apply(action) }
  studio
}

fn Studio.canvas(self) -> Text { sketch(@workspace.artwork.flattened()) }

fn Studio.shown(self) -> Text {
  canvas = @outlook().canvas
  preview = @preview(canvas)
  sketch(Grid.filled_by(canvas.width, canvas.height, point => {
    preview.seen_at(point) else panic("it's on the canvas")
  }))
}

test "the pen paints only while it's down" {
  actions: List<Action> = [
    right,
    :toggle_pen,
    :move(:right, :leap),
    down,
    :toggle_pen,
    :move(:left, :step),
  ]
  expect after("....|....", actions).canvas() == ".###|...#".replace("#", "█")
}

test "the pen stops at the edges" {
  expect after("...|...", [:move(:up, :leap), :move(:right, :to_edge), right]).workspace.pen
    == Point(2, 0)
}

test "the eraser is as wide as the brush" {
  expect after("abcde", [right, right, :next_brush, :erase]).canvas() == "a...e"
}

test "ink can be picked up from the picture" {
  expect after("a.", [:pick_up_ink, right, :paint]).canvas() == "aa"
}

test "undo skips what changed nothing, and a new change ends redo" {
  var studio = after("..", [:paint, :paint, right, :undo])
  expect studio.canvas() == ".." and studio.workspace.pen == Point(0, 0)
  expect studio.apply(:undo) fails :nothing_to_undo
  studio.apply(:paint)
  expect studio.apply(:redo) fails :nothing_to_redo
}

test "undo and redo retrace every version of the artwork" (actions: List<Action>) {
  var studio = after("ab..|.c/.|...d", [])
  var versions: List<Artwork> = [studio.workspace.artwork]
  for action in actions {
    if action is :undo | :redo { continue }
    studio.apply(action) catch _ { expect studio.workspace.artwork == versions.last() }
    if studio.workspace.artwork != versions.last() { versions.push(studio.workspace.artwork) }
  }

  studio.apply(:cancel)  // There's no undo while a selection floats.
  for _, version in reverse versions[..versions.size - 1] {
    studio.apply(:undo)
    expect studio.workspace.artwork == version
  }

  for version in versions[1..] {
    studio.apply(:redo)
    expect studio.workspace.artwork == version
  }
}

test "a shape is only a preview until it's confirmed" {
  var studio = after("...|...", [:start_shape(:line), right, down, :start_shape(:solid_box)])
  expect studio.shown() == "██.|██." and studio.canvas() == "...|..."
  (ending, expected) = each((Action.confirm, "██.|██."), (Action.cancel, "...|..."))
  studio.apply(ending)
  expect studio.canvas() == expected and studio.mode is :pen_up
}

test "a lifted selection passes over the picture, and changes it only where it's dropped" {
  var studio = after("a.b12345", [:start_selection, right, right, :lift, right])
  expect studio.shown() == ".a.b2345"
  studio.apply(:move(:right, :to_edge))
  expect studio.canvas() == "a.b12345"
  (ending, expected) = each((Action.confirm, "...12a4b"), (Action.cancel, "a.b12345"))
  studio.apply(ending)
  expect studio.canvas() == expected and studio.mode is :pen_up
}

test "a selection that's carried over an edge comes back whole" {
  actions: List<Action> = [
    :start_selection,
    right,
    right,
    :lift,
    :move(:left, :leap),
    right,
    right,
    right,
    :confirm,
  ]
  expect after("abc.", actions).canvas() == ".abc"
}

test "a copy can be flipped and centered, and leaves its original" {
  actions: List<Action> = [
    :start_selection,
    right,
    :lift_copy,
    :flip(:left_right),
    :center,
    :confirm,
  ]
  expect after("(a......", actions).canvas() == "(a.a)..."
}

test "a lifted area is cleared only once, so a copy that's dropped there stays" {
  expect after("a..", [:start_selection, :lift, :paint, right, right, :confirm]).canvas() == "a.a"
}

test "a selection can be erased, and an empty one can't be lifted" {
  var studio = after("abc", [:start_selection, right, :erase, :start_selection])
  expect studio.canvas() == "..c"
  expect studio.apply(:lift) fails :empty_selection
}

test "a fill ignores the other layers, and leaves them and the stamps alone" {
  var studio = after("a.b|a.b", [:start_selection, :keep_stamp, :layer(:add), :fill])
  artwork = studio.workspace.artwork
  expect artwork.layers.map(layer => sketch(layer.grid)).join(" ") == "a.b|a.b ███|███"
  expect artwork.stamps == [picture("a")]
}
