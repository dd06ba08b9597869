# Colored Text Art Studio

`textart` is a full-screen terminal program for painting banners and welcome screens in colored
characters, with layers, floating selections, mirrored stamps and a compact export.

    stet build -o tmp/textart
    tmp/textart welcome.art --width 30 --height 3    # opens the work, or starts it
    tmp/textart welcome.art --print                  # prints it as colored text
    tmp/textart new.art --from motd                  # starts a work from colored text
    tmp/textart welcome.art --auto-export            # exports with each save

A new canvas may have up to 1000 columns and 1000 rows. If the terminal closes, unsaved work goes to
FILE.rescued-N, or to textart.rescued-N in your home folder if it can't be written there.

## A first banner
Start it as above, and press:

| Keys | To |
|-|-|
| `g` ↓ ↓ Enter, `c` ← ← Enter | choose `═` in bright cyan |
| `r` End PageDown Enter | draw a frame |
| Home ↑ → →, `t` `<(/` Esc | type an ornament |
| ← `v` ← ← `s` | keep it as a stamp |
| `s` Enter `h` End ← ← Enter | drop the stamp, flipped, on the right |
| Home Shift-→, `t` `Welcome, club!` Esc | type the greeting |
| `w` `e` `q` | save, export and quit |

Now `cat welcome.art.ans` prints:

    ╔════════════════════════════╗
    ║ <(/   Welcome, club!   \)> ║
    ╚════════════════════════════╝

## Keys
The bottom rows show the keys for what you're doing, and `?` lists the drawing keys, which ↓ scrolls
if they don't fit. Esc cancels.

| | |
|-|-|
| Move | Arrows step, and leap with Shift. Home, End, Page Up and Page Down go to the edges. |
| Paint | Space paints, `d` lowers or raises the pen, `x` erases, `b` changes the brush, and `t` types or pastes text. |
| Ink | `g` character, `c` color, `C` background, `i` picks up what's under the pen. `m` sets the ink's effect: the whole cell, only colors, only the character, or erasing. |
| Shapes | `l` line, `o` ellipse, `r` box, `O` and `R` solid ones. Move to the far end, and press Enter. |
| Fill | `f` fills. `1`, `2` and `3` choose whether cells must match in character, color and background. |
| Select | `v` starts. Then Enter lifts, `c` lifts a copy, `s` keeps a stamp and `x` erases. |
| Float | `h` and `v` flip, `c` centers, `[` and `]` change layer, Space drops a copy and Enter drops. |
| Stamps | `s` opens the shelf. A stamp floats like any selection. |
| Bring in | `I` asks for a file of colored text, or another work. Its picture floats like a stamp. |
| Layers | `n` new, `N` name, `h` hide, `X` delete, `[` and `]` go down and up, `{` and `}` reorder. |
| The work | `u` undo, `U` redo, `z` resize, `w` or Ctrl-S save, `W` save under another name, `e` export to FILE.ans, `q` quit. |

While you're typing on the canvas, or in the box that `W`, `I`, `N` or `g` opens, a key with Alt is
ignored. Elsewhere it counts as Esc and then that key. A terminal sends the same for both, so **an Esc
that arrives together with the next key is taken for Alt,** as can happen in a script, on a slow link
or while the studio is busy. Two Escs together still count as Esc. Many terminals have codes of their
own for Alt and an arrow, and those leap as with Shift, also while you're typing on the canvas.

## Exporting with each save
With `--auto-export`, each save that succeeds is followed by the export to FILE.ans, and the bottom
rows name both files. That goes for `w`, Ctrl-S, `W` and saving on the way out, but not for a rescue.
The option lasts for that run, and goes with any other but `--print`.

If the export isn't written, the save still counts, and the bottom rows say why. If you were
quitting, the studio stays open, and the next `q` quits.

`W` never replaces another file without asking, so if the new name's export already exists, it's
left alone and the bottom rows say so. Later saves under that name spare it too, until you replace it
with `e` or it has gone. That only lasts for the run: **a new run on that work with `--auto-export`
replaces the file at its first save.**

## Bringing in colored text
`I` floats a file's picture with its top left at the pen. `--from` starts a new, unsaved work of the
picture's size, unless you give `--width` or `--height`. A saved work gives the picture that it would
export. Any other file is text up to its first Ctrl-Z: UTF-8, or else BBS art in code page 437, which
wraps at 80 columns.

Line ends, tabs, moves to the right (`ESC[nC`), colors, bold and reverse are read. True colors become
the nearest indexed ones, and wide characters and flags become `??`. Other codes are skipped, so
**art that moves the cursor in other ways won't come in right.** If anything was skipped, replaced or
rounded, the bottom row names the first such line. NOTES.md has the details.

A source is refused, with the reason, if it:
- can't be read, or isn't an ordinary file
- holds nothing visible
- gives a picture of over 1000 columns or rows
- is over 256 MB, not counting what follows a text's Ctrl-Z. One that's nearly that large can take
  some ten seconds to read.
- is given to `--from`, and is the file that the new work's export would go to, as in
  `textart motd --from motd.ans`. Choose another name for the work.

## What's proved and what's tested
The proofs are about the editor's actions, the export's text, the saved bytes and reading text. They
don't rule out running out of memory, nor a hang or a panic unless they say so. In all the rules
below, these parts are only tested:
- what each key does, including Ctrl-C and your answer to a question, and everything on the screen
- getting bytes safely to the disk, with power cuts, a failing disk and two studios saving at once
- that a save goes to the name that you gave, and an export to FILE.ans
- telling whether two names lead to one file, and whether a file holds a saved work
- that a trial save leaves the file as it is. The studio makes one to see whether it could write
  there, at the start and when `W` or its export finds a name taken.

Proved, for every input:
- **Fill.** The fill action puts the ink on all the cells of its layer that are connected to the
  pen's cell and match it in the chosen respects. It changes no other cell, layer or stamp, and is
  refused only on a hidden layer. What each of the ink's effects makes of a cell is only tested.
- **Flip.** A flip action takes each cell of what floats to the other side, with its colors and its
  character's partner, and leaves the shelf alone. Two in the same direction restore it exactly.
  Which characters are partners is only tested: brackets and line-drawing characters against
  Unicode, and the rest on samples.
- **Lift and carry.** A lift takes just what the current layer has in the selection, and a stamp
  floats as it is on the shelf. Lifting changes no layer, and nor does any action while something
  floats, apart from dropping it or a copy. How far a move goes, and which rectangle is selected, is
  only tested.
- **The shelf.** Keeping a stamp adds just what's selected or floats, unless it's there already, and
  is refused only for an empty selection. Removing one removes no other. Nothing else changes the
  shelf but an undo or a redo.
- **Drop.** A drop lays the picture over the current layer, and is refused only if that's hidden. A
  lifted selection also clears the place that it came from, once, and a copy or a stamp clears
  nothing. No other cell, layer or stamp changes. Dropping a selection straight back changes
  nothing.
- **Resize.** A resize keeps every layer, with its name, whether it's hidden, and each cell that
  still fits. New cells are blank.
- **Size.** No command line starts a canvas of more than 1000 by 1000, and no action but an undo or
  a redo grows a side beyond 1000. That sizes up to the limit are allowed, and that a larger work
  still opens, is only tested.
- **Hidden layers.** Nothing changes a hidden layer but a layer action, a resize, an undo or a redo.
- **Undo.** After any run of changes, undo goes back through every version of the artwork, and redo
  goes forward through them again. An action that's refused changes nothing.
- **Export.** What the export command writes and `--print` prints shows the visible layers, with
  every character and color, and without trailing blanks. Each color code changes a color, and that
  change shows before another code replaces it. No line ends with a background, and the terminal is
  left in its usual colors. This is proved of a model of a terminal (src/terminal_model.stet), which
  starts in its usual colors, gives each character one column and never wraps a line. The command
  writes only to a file in which it has just found no saved work.
- **Save.** The bytes that a save writes decode to the same work, with its layers and stamps. A
  change counts as saved only once such a save has succeeded, and until then the quit command asks
  first.
- **Save as.** It leaves the work and its undo history alone. Until it succeeds, the studio stays
  open on the old file, and unsaved work stays unsaved. Afterwards the studio is on the file that was
  written. It saves over another file only when it's told to, and only after checking that this
  isn't the work's own file.
- **Exporting with a save.** With `--auto-export`, an export is tried after each save that succeeds,
  and after no other. Without it, no save tries one. An export that succeeds has written the text
  that `--print` gives for the work just saved. From when `W` gives the work a new name until an
  export succeeds, a save writes the export only if its name is free. At other times it needn't be.
  A save on the way out quits only if it and any export succeeded. That the next `q` quits after a
  failed export is only tested.
- **Rescue.** A rescue that succeeds has written the work to the file that it names, and a rescue
  never replaces a file. That a signal leads to one, and which folder it goes to, are only tested.
- **Open.** Reading a file gives just the work that its bytes decode to. That the studio then starts
  with that work is only tested.
- **Reading text.** Reading an export's text gives back every character and color in its place, with
  no warning, if the canvas is at most 1000 by 1000 and has no flag emoji. Reading any text ends,
  without a panic, in a refusal or a picture within that size. Rounding a true color gives the
  nearest of colors 16 to 255, and the lowest in a tie. The table of those colors, and how nearness
  is measured, are only tested.
- **Bringing in.** Reading a source writes to no file. `I` changes neither the work nor its undo
  history. A picture that reaches the editor floats at the pen, unless the layer is hidden. A work
  from `--from` starts unsaved. Getting the text from the file, and the picture from there to the
  editor or the new layer, is only tested.

The rules that take several actions to state are in src/promises.stet. `stet prove --list-claims`
lists the claims.

Only tested:
- In a terminal emulator too, the export shows the picture, leaks no color, and looks different if
  any one of its color codes is left out.
- The canvas on the screen has the characters and colors that the export prints, and just the
  selected cells are marked. A shape, a floating selection or a resize shows as it would be exported
  if it were confirmed, and so does a stamp on the shelf. That's tried with random pictures and
  keys, and for the canvas with random screen sizes and a long line of each character.
- Selecting a cell changes how it looks, for every pair of xterm's colors, on dark and light
  terminals.
- A chart's marked choice is in view, and all of the help can be read, on random screen sizes from 40
  columns up.
- A step takes a small part of a second while anything is being placed on 1000 by 1000, at 80 by 24.
- How text other than an export's comes in, code page 437, the warning, and which sources are
  refused. Indexed colors, tabs and moves are compared with a terminal emulator on random text.
- No control code in a source reaches the terminal or the export. That's tried on random text, and
  for the terminal with a window's title.
- Alt with each key changes nothing where text is typed. What it does elsewhere is tried on samples.
- Saying at the start that a file couldn't be saved.
- Shapes, brushes, typing, choosing a size, the layer actions and the rest of the screen.

Checked at run time: a file that's opened has layers of one size, and only cells that are one column
wide and safe to print.
