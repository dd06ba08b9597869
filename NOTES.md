# Notes

## Open questions
None.

## Rules that must always hold
1. A fill paints the cells that are connected to the starting cell and match it in the respects that
   I chose. It paints all of them, and no others.
2. Flipping a stamp twice gives me back every character and color exactly.
3. Moving a floating selection never damages what lies under it until I drop it.
4. Whatever I save, or saved with an earlier version, opens again just as it was, with all its layers
   and stamps. A save that fails leaves a whole file: the earlier one, or the new one if only the
   last step failed.
5. I never lose work without being asked. Any change can be undone, and quitting asks first unless
   the work has been written to the file named in the title.
6. Saving under another name never changes the file that I was on, and never replaces another file
   without asking. Once I'm told that an export's file was spared, no save under that name in that
   run replaces it until I press `e`.
7. The export prints the picture that I see, has no color code that could be left out, and leaves my
   terminal in its usual colors.
8. A save writes an export only with --auto-export, and it then has the same bytes that --print
   gives for the file just saved.
9. When I'm not in the middle of a shape, a selection, a resize or a dialog, each cell of the canvas
   that's on my screen has the character and colors that the export prints for it. A terminal
   with fewer than 256 colors, or with NO_COLOR set, shows fewer on the screen.
10. I can see the whole rectangle that I'm selecting, also where it's empty.
11. Bringing in an export gives back every character and color that it shows, in its place, flags
    and the size limit aside.
12. Bringing in does no harm. It never changes the source, and changes nothing in an open work until
    I drop or keep the picture. No source may hang or crash the studio, and no control code in one
    reaches my terminal or my export.
13. A key with Alt never turns what I'm typing into commands.

## Other rules
### Painting
- Cells that touch only at a corner aren't connected, so a fill stays inside a thin ellipse or a
  slanted line. With no respect chosen, every cell matches.
- A space with no background is see-through, and a character with no background takes the one
  beneath it. That holds between layers and in a drop. A space has no foreground.
- Painting, filling and selecting look only at the current layer. Picking up ink takes what's seen.
- A pen that's down paints the cell that it leaves too, so a new ink starts there.
- A box that's drawn with a line-drawing character gets that family's sides and corners.
- Whatever is painted, typed or dropped beyond an edge is cut off. So is what a resize leaves out.
- A hidden layer can't be painted on, selected from or dropped on, and refuses a stamp or a picture
  that's brought in. A selection may be carried to one, where it can't be seen.
- A selection with nothing in it can't be lifted or kept, and a stamp isn't kept twice.
- Flipping a stamp flips the floating copy, and not the one on the shelf.
- There's no undo while a selection floats, and a save then keeps it where it was lifted from.
- A --width or --height over the limit is refused with exit code 2, even if it's the size that the
  file has.
- An older work that's over the limit opens, prints and saves whole. A resize may keep or shrink such
  a side, and only undo brings it back.

### The screen and the keys
- A space's background shows wherever a picture does: on the canvas, in a shape that's being placed,
  in a floating selection and on the shelf of stamps.
- A selected cell is shown in reverse video, with █ as ▒ and ▒ as ░. If its two colors might look
  alike, another stands in for its foreground, on the screen only.
- A shape, a floating selection or a resize is shown as it would be if I confirmed it. A step takes
  about as long however large it is.
- From 40 columns up, a chart scrolls to keep its marked choice in view, and `?` shows every key with
  its whole description, in as many columns as fit.
- What the bottom rows say lasts until the next key. If the report of a save and its export needs
  more than two rows, it takes them from the canvas, and only what wouldn't fit the screen is cut off.
- Esc and a key arrive together if the key comes within 50 ms, or both are waiting while the studio
  is busy.

### Saving
- A new file that couldn't be saved is refused before the studio opens. One that exists opens with a
  warning.
- A save asks first if something else has written the file in the meantime.
- After a save to my own file that didn't succeed, the work counts as unsaved until a save does,
  even if I undo.
- `W` and `I` read a name as FILE is read: from the folder that the studio was started in, with its
  spaces, following links, and refusing `-`. There's no shell, so `~` is just a character.
- At either, a failure says why, and keeps the name to correct. Esc, an empty name or declining to
  replace a file goes back to the canvas, and changes nothing.
- Once `W` succeeds, the title, saving, the export and the rescue follow the new name, and undo
  carries on. Until then I'm on the old file.
- A name that leads to my own file, even by a symbolic or hard link or before the file exists, is an
  ordinary save, and the title stays as it is.
- `W` at "Save before you quit?" quits once the save succeeds, whatever it had to ask on the way,
  unless an export that should follow isn't written. If `y` there leads to "The file has changed",
  the studio stays open after either answer.
- A rescue's N is the first number that's free, and its home folder is the one that HOME names. The
  last message says where the work is, or that it's lost if neither place can be written.
- Before a rescue, the studio catches up with the keys that it has read, and waits for a stalled
  terminal to resume or close, however long that takes. If the terminal can't be used at all, nothing
  is rescued.

### Exporting
- A color code is redundant if it could be deleted without changing a cell's colors. The export
  needn't be the shortest text that shows the picture.
- The export leaves out blank cells at the end of a row and blank rows at the bottom. A flag that an
  older work holds prints in one color.
- The export is refused if FILE.ans is a saved work or can't be read.
- With --auto-export, a save exports even if nothing had changed, but a quit with nothing to save
  doesn't. The option exits with 2 with --print.
- After `W` to another file, a save writes the export only if its name is free, until an export has
  succeeded under that name. That holds too if `W`'s export failed for another reason.
- The `q` that finishes a quit which the export held up has to be my next key. It quits even if I was
  typing or a selection floats.

### Bringing in
- The pen stays where it was until I do something with the picture, so Esc and another `I` start from
  the same place.
- With `--from`, --width and --height keep the picture's top left, and don't let in one that's over
  the limit.
- `--from` exits with 2 with --print, if FILE exists, or if SOURCE is the file that its export would
  go to, even by a symbolic or hard link. A link that leads to no file yet is a free name.
- A saved work is read as its export would be, so a flag in it becomes `??`, and a warning's line is
  its row. A damaged work is read as text.
- The picture starts at row 1 and column 1, even if they're blank, and ends at the last row and
  column that hold something. A space holds something only if it has a background.
- LF or CR LF starts a row. A tab moves to column 9, 17 and so on, and `ESC[nC` moves n columns
  right, or 1 if n is absent or 0. Both leave blank cells, whatever the background.
- In code page 437, the bytes below 32 are control characters too. Writing in column 80 moves on at
  once. A move may pass that column, and its row then doesn't wrap.
- Each letter of a flag becomes one `?`. Marks that take no column, such as a byte-order mark, are
  skipped. So is every other control character or escape sequence, whole.
- A sequence that meets a character which can't be part of it ends there, and that character is read
  as usual. A title or another string runs to its terminator, the next escape or the text's end.
- Colors carry on from row to row. Codes 0, 30–37, 39, 40–47, 49, 90–97, 100–107, `38;5;n` and
  `48;5;n` are read as a terminal reads them, and an empty number is 0.
- `38;2;r;g;b` and `48;2;r;g;b` become the nearest of xterm's colors 16 to 255, by the sum of squared
  differences. The lowest number wins a tie. A color that matches exactly isn't rounded.
- Bold (1, until 22 or 0) shows a foreground from 30–37 as 8–15, whichever came first. Reverse (7,
  until 27 or 0) then swaps the colors, taking a missing foreground as 7 and background as 0.
- Other styles are skipped, including an underline's color (58) with its numbers, and any code with
  a colon. A malformed color is skipped with the rest of its sequence, but the codes before it count.
