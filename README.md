# Colored Text Art Studio

`textart` is a full-screen terminal program for painting banners and welcome screens in colored
characters. You move a pen over a canvas, and draw with brushes, shapes, fills and stamps, on as many
layers as you like. The studio saves your work so that you can go on with it later, and exports it as
colored text that `cat` can print, such as a server's greeting.

## Your first banner
Build the program, and start a work that's 30 columns wide and 3 rows high:

    stet build -o tmp/textart
    tmp/textart welcome.art --width 30 --height 3

Then press these keys, with a short pause after each Esc:

| Keys | To |
|-|-|
| `g` ↓ ↓ Enter, `c` ← ← Enter | choose `═` in bright cyan |
| `r` End PageDown Enter | draw a frame |
| Home ↑ → →, `t` `<(/` Esc | type an ornament |
| ← `v` ← ← `s` | keep it as a stamp |
| `s` Enter `h` End ← ← Enter | drop the stamp, flipped, on the right |
| Home Shift-→, `t` `Welcome, club!` Esc | type the greeting |
| `w` `e` `q` | save, export and quit |

You now have two files. `welcome.art` is the work, with its layers and its stamp, and
`welcome.art.ans` is the export. `cat welcome.art.ans` prints it in bright cyan:

    ╔════════════════════════════╗
    ║ <(/   Welcome, club!   \)> ║
    ╚════════════════════════════╝

Once you have made that banner, you can try these:

    tmp/textart welcome.art                        # opens the work again
    tmp/textart welcome.art --print                # prints what its export would hold
    tmp/textart welcome.art --auto-export          # opens it, and exports with each save
    tmp/textart copy.art --from welcome.art.ans    # starts a new work from colored text

## Keys
The bottom rows show the keys for what you're doing, and `?` lists the drawing keys, which ↓ scrolls
if they don't fit. Esc cancels.

| | |
|-|-|
| Move | Arrows step, and leap with Shift. Home, End, Page Up and Page Down go to the edges. |
| Paint | Space paints, `d` lowers or raises the pen, `x` erases, `b` changes the brush, and `t` types or pastes text. |
| Ink | `g` character, `c` color, `C` background, `i` picks up what's under the pen. `m` sets the ink's effect: the whole cell, only colors, only the character, or erasing. |
| Shapes | `l` line, `o` ellipse, `r` box, `O` and `R` solid ones. Move to the far end, and press Enter. |
| Fill | `f` fills. `1`, `2` and `3` choose whether cells must match in character, color and background. |
| Select | `v` starts. Then Enter lifts, `c` lifts a copy, `s` keeps a stamp and `x` erases. |
| Float | `h` and `v` flip, `c` centers, `[` and `]` change layer, Space drops a copy and Enter drops. |
| Stamps | `s` opens the shelf. A stamp floats like any selection. |
| Bring in | `I` asks for a file of colored text, or another work. Its picture floats like a stamp. |
| Layers | `n` new, `N` name, `h` hide, `X` delete, `[` and `]` go down and up, `{` and `}` reorder. |
| The work | `u` undo, `U` redo, `z` resize, `w` or Ctrl-S save, `W` save under another name, `e` export to FILE.ans, `q` quit. |

While you're typing on the canvas, or in the box that `W`, `I`, `N` or `g` opens, a key with Alt is
ignored. Elsewhere it counts as Esc and then that key.

## Saving and exporting
`w` saves the work to FILE, which is the name that you started the studio with. `W` saves it under
another name, and asks before it replaces another file. `q` asks first if anything is unsaved. If the
terminal closes or a signal comes, unsaved work is rescued to FILE.rescued-N, or to
textart.rescued-N in your home folder if that can't be written. A rescue opens like any other work.

`e` exports the visible layers to FILE.ans, and replaces the last export without asking.

With `--auto-export`, each save that succeeds is followed by the export, and the bottom rows name
both files. That goes for `w`, Ctrl-S, `W` and saving on the way out, but not for a rescue. The
option lasts for that run, and goes with any other but `--print`. If the export isn't written, the
save still counts, and the bottom rows say why. If you were quitting, the studio stays open, and the
next `q` quits.

If you save under a new name with that option, and its export already exists, that file is spared
and the bottom rows say so. Later saves spare it too, until you replace it with `e` or it has gone.

## Bringing in colored text
`I` floats a file's picture with its top left at the pen. `--from` starts a new, unsaved work of the
picture's size, unless you give `--width` or `--height`. A saved work gives the picture that it would
export. Any other file is text up to its first Ctrl-Z. It's read as UTF-8 if it can be, and otherwise
as BBS art in code page 437, which wraps at 80 columns.

The studio reads line ends, tabs, moves to the right (`ESC[nC`), colors, bold and reverse, and skips
other codes. True colors become the nearest indexed ones, and wide characters and flags become `??`.
If anything was skipped, replaced or rounded, the bottom row names the first such line. NOTES.md has
the details.

A source is refused, with the reason, if it can't be read, isn't an ordinary file, holds nothing
visible or is too large. `--from` also refuses the file that the new work's export would go to, and
suggests another name for the work.

## Limits
**The canvas**
- A canvas may be given up to 1000 columns and 1000 rows. Only memory limits the layers, the stamps
  and undo, and the undo history isn't saved.
- Wide characters, flags, marks that take no column and control characters, tabs included, can't be
  typed or pasted.

**Saved files**
- A changed byte in a saved work may go unnoticed, and a quit doesn't notice that the file has been
  deleted or replaced.
- A rescue has the usual file mode, even if the work is private. A SIGKILL, a second SIGINT or a power
  cut leaves no rescue at all.

**The export**
- The export is UTF-8 with the 256 indexed colors, and its rows wrap on a narrower terminal.
- A hard link to the export goes stale, though a symbolic link works.
- A signal during a save can leave the work saved and the export old.
- A file is spared only for the run. A new run on that work with `--auto-export` replaces it at the
  first save.

**Sources**
- A source's picture may have up to 1000 columns and 1000 rows. Its file may have up to 256 MB, not
  counting what follows a text's Ctrl-Z, and one that large can take some ten seconds to read.
- A source's encoding is a guess, with no warning, and can be wrong either way. One bad byte turns
  UTF-8 into code page 437, and a little BBS art happens to be valid UTF-8.
- In code page 437, rows of just 80 columns with line ends are double-spaced, and wider rows are
  folded. All-ASCII art doesn't wrap, and bold with no color stays plain.
- Art that moves the cursor in any way but to the right won't come in as it should.

**The keyboard**
- An Esc that arrives together with the next key is taken for Alt, as can happen in a script, on a
  slow link or while the studio is busy. Two Escs together still count as Esc.
- Many terminals have codes of their own for Alt and an arrow. Those leap as with Shift, even while
  you're typing on the canvas.
- While you're typing, Ctrl-H doesn't erase, and a paste that the terminal doesn't mark loses its LFs
  and tabs.

## What's proved and what's tested
`stet prove` proves these rules for every input. They're about the editor's actions and the bytes
that are read and written. They don't rule out running out of memory, nor a hang or a panic unless
they say so. `stet prove --list-claims` gives their exact words.

- **Filling.** A fill inks all the connected cells of its layer that match, and no others.
- **Flipping.** A flip mirrors what floats, and two in the same direction restore it exactly.
- **Selections.** A lift takes just what's selected, and no layer changes until it or a copy is
  dropped. A drop changes only the cells that it lands on or was lifted from. The shelf changes only
  when you keep or remove a stamp, undo or redo.
- **Layers and size.** Only a layer action, a resize, an undo or a redo changes a hidden layer. A
  resize keeps every cell that still fits, and can't grow a side beyond 1000.
- **Undo.** Undo goes back through every version of the work, and redo goes forward again. An action
  that's refused changes nothing.
- **Saving.** The bytes of a save or a rescue decode to the same work. Until a change has been saved,
  the quit command asks first. Saving under a new name replaces another file only when it's told to,
  and a rescue never does.
- **Exporting.** The export shows every character and color of the visible layers, has no color code
  that goes unseen, and leaves the terminal in its usual colors. That's proved of a model of a
  terminal, which starts in those colors, gives each character one column and never wraps.
- **Exporting with a save.** With `--auto-export`, and only then, each save that succeeds tries to
  export what it saved. Under a new name, that export replaces no file until one has been written.
- **Bringing in.** Reading a source changes no file, and nothing in the open work. Reading any text
  ends without a panic. An export's text gives back each character and color in its place, if it has
  no flags and is within the size limit.

These parts are only tested, also where a rule above relies on them:
- What each key and each answer does, how far a move goes and which rectangle is selected.
- Everything on the screen. Random pictures and keys check that it shows what the export would.
- Shapes, brushes, the ink's effects, typing, choosing a size, the layer actions, and which
  characters are mirror partners.
- Getting bytes safely to the disk and under the right name, with power cuts, a failing disk and two
  studios at once. So is telling whether two names lead to one file, or a file holds a saved work.
- Starting the studio on the work that was read, trying beforehand whether it could be saved, and
  rescuing it when a signal comes.
- Getting a source's picture from its file to the canvas, how any text but an export comes in, which
  sources are refused, and that no control code gets through.
- That the export looks right in a terminal emulator, and that the largest canvas works and is quick.

Each time that a work is opened, the studio checks that its layers have one size, and that its cells
are one column wide and safe to print.
