# Reviews

## 2027-01-06, of a5478dd
I read all of the code, and ran the built program in tmux and on a pseudo-terminal. I tried:
- `--auto-export` with each way of saving, with odd names, and with an export that's a link, a pipe,
  a folder or the work itself
- `--from` on the new work's export by seven names, and on cut, damaged, piped and oddly encoded
  sources
- a work that's cut short, replaced or deleted while it's open
- Ctrl-C in dialogs, keys after a quit, and closing the terminal, also after Ctrl-Z
- a fill, flips, emptying the shelf, and twenty pastes of odd Unicode
- 150 runs of 400 random keys, on screens from 1 by 1 up. None panicked, each export was what
  `--print` gave, and each that wasn't empty came back through `--from` with the same bytes.
- 1000 by 1000, with fills, 40 layers, shapes, selections, resizes and a paste of a million cells

### Bugs
I found one, which is about speed and shows only on very large selections.

1. **Moving a large lifted selection takes minutes where seconds would do.**
   - Input: `textart a --width 1000 --height 1000`, in a terminal of 80 by 24. Press `f`, `v`, End,
     Page Down and Enter. Then send → 100 times, as holding it for three or four seconds would, and
     Enter, `w`, `q`.
   - Right: it's done in a few seconds. The size is allowed, and with `c` (lift a copy) in place of
     the first Enter, the same keys take 2.1 s.
   - Seen: 115 s, and 116 s in a second run, which is over a second for each step. The picture ends
     up in the right place. The same keys take 1.8 s on 300 by 100.

### For the owner to decide
I saw each of these, and none counts as a bug, since it follows NOTES.md or no rule covers it. In 1
to 3, the studio has `--auto-export`.

1. **`W` over the live work leaves the old welcome screen.** `b.art` and `b.art.ans` hold `Old`. In
   `a.art`, type `Hi`, and press `W`, `b.art`, Enter, `y`. `b.art` now holds `Hi`, but `b.art.ans`
   still holds `Old`. The bottom rows say so. The ticket asks for an export after `W`, and this is
   NOTES.md's open question. Should agreeing to replace a work cover its export too?
2. **An original can still be lost by way of `W`.** Start `new --from motd.ans`, and press `W`,
   `motd`, Enter. The bottom row says "Not exported, since motd.ans exists. To replace it, press e."
   That sounds as if only `e` would. But `x`, `q`, `y` replaces motd.ans, and exits without a word.
   Should later saves spare it too, or the message say that they won't?
3. **A hard link to the export goes stale.** After `ln motd a.art.ans`, `w` says "Exported
   a.art.ans", but `motd` keeps its old text, so a server that reads it shows the old screen. A
   symbolic link works. Likewise, `W` to a hard link of the work says "Saved a.art", and leaves the
   old work under the name that was typed. Should README.md warn of that?
4. **A wrong guess at the encoding gives no warning.** UTF-8 text with one Latin-1 `é`, or cut off
   inside its last character, is all read as code page 437, so `╔══╗` comes in as `ΓòöΓòÉΓòÉΓòù`. The
   other way round, BBS art of just `█░█▒█▓` is valid UTF-8, and comes in as `۰۱۲`. Should the bottom
   row say when a source was read as code page 437?
5. **A quit doesn't notice that the saved file has gone.** After `w`, delete the file, or copy an
   older one over it. `q` exits without asking, and the only copy of the work is lost. You accepted
   this as rule 10.
6. **Not all damage to a work is noticed.** One that's cut short is refused, but with the byte for
   `H` changed to `J`, `Hi` prints as `Ji`, with no warning.

## 2027-01-07, of fe0b489
I read the program's code again, and ran the built program where the last review didn't. I tried:
- denied permissions on the work, its export and its folder, a limit on file size, file modes, a
  name that isn't UTF-8, and a work that's replaced by a pipe
- SIGTERM and closing the terminal at 120 random moments of a save. No work was lost or damaged.
- other terminals' keys, Alt, slow and unmarked pastes, and typing past each edge
- 27,000 characters, comparing the screen in tmux with the export, and long runs of one character
- sources from `ls`, `grep` and `tput`, UTF-16, and BBS art of several widths
- 20,000 changes in one run, 100 layers of 1000 by 1000, and each kind of shape but a line, and a
  resize, while it's being placed at that size

### Bugs
I found two. Neither loses work, and each needs unusual input.

1. **The screen shows blanks where the export prints characters.**
   - Input: `textart a --width 40 --height 2`. Press `g`, paste `ﾟ` (U+FF9F, as in the sparkle
     `･ﾟ`), and press Enter. Then press `l`, End, Enter, `w`, `e`.
   - Right: the screen shows a line of 40, as the export does. Rule 7 says that each cell on the
     screen has the character that the export prints for it.
   - Seen: the screen shows 16 and then 24 blanks, also after opening the file again. a.ans and
     `--print` have all 40, and the same terminal shows them all from `--print`. So the club would
     see characters that the painter can't. It starts at 17 in a row, typed or drawn. `ﾞ` (U+FF9E),
     Thai U+0E33, Devanagari U+093E, Tamil U+0BBE and Malayalam U+0D4E do the same.
2. **Placing a large solid shape takes a minute where seconds would do.** It's like the last
   review's bug, but nothing is lifted.
   - Input: `textart a --width 1000 --height 1000`, in a terminal of 80 by 24. Press `R`, End and
     Page Down. Then send ← 100 times, and Enter, `w`, `q`.
   - Right: it's done in a few seconds. The size is allowed, and with `r` the same keys take 3.6 s.
   - Seen: 68 s and 74 s, and 56 s with `O`. The shape is right. Choosing its color is as slow:
     `R`, End, Page Down, `c`, 100 → and Enter, Enter take 65 s, but 0.9 s if the color is chosen
     first. At 300 by 100 the input above takes 0.8 s.

### For the owner to decide
I saw each of these, and none counts as a bug, since it follows NOTES.md or no rule covers it.

1. **Alt and a key, while typing, turns the next letters into commands.** Export `Welcome`. Press
   `t`, Alt-Backspace (which deletes a word in a shell), and type `hello`. Alt counts as Esc, so `h`
   hides the layer, and `e` replaces the export with an empty file. `l` then replaces the "Exported"
   notice. The server would show nothing until the next export. Should Alt be ignored while typing?
2. **Closing the terminal during a save can leave the old export.** With `--auto-export`, if the
   terminal closes or SIGTERM comes about 2 ms after Ctrl-S (45 ms at 1000 by 1000), the work is
   saved but a.ans keeps the old text. There's no last message, and no rescue to hint at it. Should
   a save's export be finished before the studio exits?
3. **Some BBS art comes in wrong with no warning.** Each source here is code page 437 but the last.
   Should these warn, or follow the width in the record after Ctrl-Z?
   - Bold with no color, `ESC[0;1m█`, was bright white on a BBS, and comes in as a plain `█`.
   - Rows of 100 columns are folded into rows of 80 and 20.
   - Rows of just 80 columns that end in CR LF get a blank row after each.
   - Art that's all ASCII and relies on wrapping at 80 comes in as one long row.
4. **A private work's rescue isn't private.** With `a` at mode 600 and a umask of 022, a.rescued-1
   is 644, so others on the server can read it, hidden layers included. Should it take the work's
   mode?
5. **Some terminals' keys do nothing while typing, without a word.** A Backspace that's sent as
   Ctrl-H doesn't erase. A paste that the terminal doesn't mark as one loses its LFs and tabs, so
   `ab`, LF, `cd` becomes `abcd`. Should Ctrl-H erase, and LF start a line?
