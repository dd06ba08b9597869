# Colored Text Art Studio

`textart` is a full-screen terminal program for painting banners and welcome screens in colored
characters, with layers, floating selections, mirrored stamps and a compact export.

    stet build -o tmp/textart
    tmp/textart welcome.art --width 30 --height 3    # opens the work, or starts it
    tmp/textart welcome.art --print                  # prints it as colored text

## A first banner
Start it as above, and press:

| Keys | To |
|-|-|
| `g` ↓ ↓ Enter, `c` ← ← Enter | choose `═` in bright cyan |
| `r` End PageDown Enter | draw a frame |
| Home ↑ → →, `t` `<(/` Esc | type an ornament |
| ← `v` ← ← `s` | keep it as a stamp |
| `s` Enter `h` End ← ← Enter | drop the stamp, flipped, on the right |
| Home Shift-→, `t` `Welcome, club!` Esc | type the greeting |
| `w` `e` `q` | save, export and quit |

Now `cat welcome.art.ans` prints:

    ╔════════════════════════════╗
    ║ <(/   Welcome, club!   \)> ║
    ╚════════════════════════════╝

## Keys
The bottom rows show the keys for what you're doing, and `?` lists the drawing keys. Esc cancels.

| | |
|-|-|
| Move | Arrows step, and leap with Shift. Home, End, Page Up and Page Down go to the edges. |
| Paint | Space paints, `d` lowers or raises the pen, `x` erases, `b` changes the brush, and `t` types or pastes text. |
| Ink | `g` character, `c` color, `C` background, `i` picks up what's under the pen. `m` sets the ink's effect: the whole cell, only colors, only the character, or erasing. |
| Shapes | `l` line, `o` ellipse, `r` box, `O` and `R` solid ones. Move to the far end, and press Enter. |
| Fill | `f` fills. `1`, `2` and `3` choose whether cells must match in character, color and background. |
| Select | `v` starts. Then Enter lifts, `c` lifts a copy, `s` keeps a stamp and `x` erases. |
| Float | `h` and `v` flip, `c` centers, `[` and `]` change layer, Space drops a copy and Enter drops. |
| Stamps | `s` opens the shelf. A stamp floats like any selection. |
| Layers | `n` new, `N` name, `h` hide, `X` delete, `[` and `]` go down and up, `{` and `}` reorder. |
| The work | `u` undo, `U` redo, `z` resize, `w` or Ctrl-S save, `e` export to FILE.ans, `q` quit. |

## What's proved and what's tested
Proved, for every input:
- A fill puts the ink on all the cells of its layer that are connected to the starting cell and match
  it in the chosen respects, and on no other cell of that layer.
- Flipping a picture twice in the same direction restores every character and color. That the
  partners are true mirror images is only tested, on samples.
- Lifting a selection changes no layer, and nor does any action while it floats, apart from dropping
  it or a copy. What a drop changes is only tested.
- The bytes of a saved work decode to the same work, with its layers and stamps. Getting them safely
  to the disk is only tested, with power cuts, a full disk and two studios saving at once.

Only tested:
- The export shows the picture in a terminal emulator, leaks no color, and looks different if any one
  of its color codes is left out.
- The canvas on the screen has the characters and colors that the export prints, and just the
  selected cells are marked. That's tried with random pictures, keys and screen sizes.
- Selecting a cell changes how it looks, for every pair of xterm's colors, on dark and light
  terminals.
- Undo and redo, asking before a quit, and rescuing unsaved work after a signal.
- Shapes, brushes, typing, layers, the rest of the screen, and which key does what.

Checked at run time: a file that's opened has layers of one size, and only cells that are one column
wide and safe to print.
