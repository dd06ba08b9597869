# Notes

## Open questions
- Should rule 10 cover a file that something else changes or removes after I've saved it? Here the
  studio only finds out at its next save, so if I change nothing more, it quits without asking.

## Rules that must always hold
1. A fill paints the cells that are connected to the starting cell and match it in the respects that
   I chose. It paints all of them, and no others.
2. Flipping a stamp twice gives me back every character and color exactly.
3. Moving a floating selection never damages what lies under it until I drop it.
4. What I save opens again just as it was, with all its layers and stamps. A save that fails leaves
   a whole file: the earlier one, or the new one if only the last step failed.
5. The export prints the picture that I see, has no color code that could be left out, and leaves my
   terminal in its usual colors.
6. I never lose work without being asked: any change can be undone, and quitting asks first.
7. When I'm not in the middle of a shape, a selection, a resize or a dialog, each cell of the canvas
   that's on my screen has the character and colors that the export prints for it. A terminal
   with fewer than 256 colors, or with NO_COLOR set, shows fewer on the screen.
8. I can see the whole rectangle that I'm selecting, also where it's empty.
9. Saving under another name never changes the file that I was on, and never replaces another file
   without asking.
10. A change counts as saved only when the file named in the title holds it.
11. Every work that opened before still opens just as it was.

## Other rules
- Cells that touch only at a corner aren't connected, so a fill stays inside a thin ellipse or a
  slanted line.
- The respects in which cells can match are the character, the foreground and the background. With
  none chosen, every cell matches.
- A space with no background is see-through, and a character with no background takes the one
  beneath it. That holds between layers and in a drop. A space has no foreground.
- A space's background shows wherever a picture does: on the canvas, in a shape that's being placed,
  in a floating selection and on the shelf of stamps.
- A selected cell is shown in reverse video, with █ as ▒ and ▒ as ░. If its two colors might look
  alike, another stands in for its foreground, on the screen only.
- Painting, filling and selecting look only at the current layer. Picking up ink takes what's seen.
- A pen that's down paints the cell that it leaves too, so a new ink starts there.
- A hidden layer isn't exported, and can't be painted on, selected from or dropped on.
- A shape, a floating selection or a resize is shown as it would be if I confirmed it.
- A selection may be carried to a hidden layer, where it can't be seen or dropped.
- An action that's refused changes nothing.
- Whatever is painted, typed or dropped beyond an edge is cut off. So is what a resize leaves out.
- A selection with nothing in it can't be lifted or kept, and a stamp isn't kept twice.
- Flipping a stamp flips the floating copy, and not the one on the shelf.
- There's no undo while a selection floats, and a save then keeps it where it was lifted from.
- From 40 columns up, a chart's marked choice is always in view. A chart that's too wide or too tall
  for the terminal scrolls to follow it.
- A box that's drawn with a line-drawing character gets that family's sides and corners.
- Wide characters, flags, marks that take no column and control characters, tabs included, are
  refused. A file that already has a flag still opens, though the flag prints in one color.
- The export is UTF-8 with the 256 indexed colors. Its rows wrap on a narrower terminal.
- A color code is redundant if it could be deleted without changing a cell's colors. The export
  needn't be the shortest text that shows the picture.
- The export leaves out blank cells at the end of a row and blank rows at the bottom. It replaces
  FILE.ans without asking, but is refused if that's a saved work or can't be read.
- A new file that couldn't be saved is refused before the studio opens. One that exists opens with a
  warning.
- A save asks first if something else has written the file in the meantime.
- After a save to my own file that didn't succeed, the work counts as unsaved until a save does,
  even if I undo.
- "Save as" reads a name as FILE is read: from the folder that the studio was started in, with its
  spaces, following links, and refusing `-`. There's no shell, so `~` is just a character.
- Once it succeeds, the title, saving, the export and the rescue follow the new name, and undo
  carries on. Until then I'm on the old file. A failure says why, and keeps the name to correct.
- It asks before it replaces another file. Esc, an empty name or declining goes back to the canvas,
  and changes nothing.
- A name that leads to my own file, even by a symbolic or hard link or before the file exists, is an
  ordinary save, and the title stays as it is.
- `W` at "Save before you quit?" quits once the save succeeds, whatever it had to ask on the way.
  If `y` there leads to "The file has changed", the studio stays open after either answer.
- If the terminal closes or a signal comes, unsaved work goes to FILE.rescued-N, which opens like any
  other file. If that can't be written, it goes to textart.rescued-N in the folder that HOME names.
  N is the first number that's free, and the last message says where the work is. It's reported lost
  only if neither can be written.
- Before a rescue, the studio catches up with the keys that it has read, and waits for a stalled
  terminal to resume or close, however long that takes. A SIGKILL, a second SIGINT or a power cut
  loses what wasn't saved.
- A canvas may be given at most 1000 columns and 1000 rows, and a resize stops there. A larger
  --width or --height is refused with exit code 2, even if it's the size that the file has.
- A larger work that was saved earlier opens, prints and saves whole. A resize may keep or shrink a
  side that's over the limit, but never grow it. Undo can still bring it back.
- Only memory limits the layers, the stamps and undo. The undo history isn't saved.
