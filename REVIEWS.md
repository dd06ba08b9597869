# Reviews

## 2027-01-06, of a5478dd
I read all of the code, and ran the built program in tmux and on a pseudo-terminal. I tried:
- `--auto-export` with each way of saving, with odd names, and with an export that's a link, a pipe,
  a folder or the work itself
- `--from` on the new work's export by seven names, and on cut, damaged, piped and oddly encoded
  sources
- a work that's cut short, replaced or deleted while it's open
- Ctrl-C in dialogs, keys after a quit, and closing the terminal, also after Ctrl-Z
- a fill, flips, emptying the shelf, and twenty pastes of odd Unicode
- 150 runs of 400 random keys, on screens from 1 by 1 up. None panicked, each export was what
  `--print` gave, and each that wasn't empty came back through `--from` with the same bytes.
- 1000 by 1000, with fills, 40 layers, shapes, selections, resizes and a paste of a million cells

### Bugs
I found one, which is about speed and shows only on very large selections.

1. **Moving a large lifted selection takes minutes where seconds would do.**
   - Input: `textart a --width 1000 --height 1000`, in a terminal of 80 by 24. Press `f`, `v`, End,
     Page Down and Enter. Then send → 100 times, as holding it for three or four seconds would, and
     Enter, `w`, `q`.
   - Right: it's done in a few seconds. The size is allowed, and with `c` (lift a copy) in place of
     the first Enter, the same keys take 2.1 s.
   - Seen: 115 s, and 116 s in a second run, which is over a second for each step. The picture ends
     up in the right place. The same keys take 1.8 s on 300 by 100.

### For the owner to decide
I saw each of these, and none counts as a bug, since it follows NOTES.md or no rule covers it. In 1
to 3, the studio has `--auto-export`.

1. **`W` over the live work leaves the old welcome screen.** `b.art` and `b.art.ans` hold `Old`. In
   `a.art`, type `Hi`, and press `W`, `b.art`, Enter, `y`. `b.art` now holds `Hi`, but `b.art.ans`
   still holds `Old`. The bottom rows say so. The ticket asks for an export after `W`, and this is
   NOTES.md's open question. Should agreeing to replace a work cover its export too?
2. **An original can still be lost by way of `W`.** Start `new --from motd.ans`, and press `W`,
   `motd`, Enter. The bottom row says "Not exported, since motd.ans exists. To replace it, press e."
   That sounds as if only `e` would. But `x`, `q`, `y` replaces motd.ans, and exits without a word.
   Should later saves spare it too, or the message say that they won't?
3. **A hard link to the export goes stale.** After `ln motd a.art.ans`, `w` says "Exported
   a.art.ans", but `motd` keeps its old text, so a server that reads it shows the old screen. A
   symbolic link works. Likewise, `W` to a hard link of the work says "Saved a.art", and leaves the
   old work under the name that was typed. Should README.md warn of that?
4. **A wrong guess at the encoding gives no warning.** UTF-8 text with one Latin-1 `é`, or cut off
   inside its last character, is all read as code page 437, so `╔══╗` comes in as `ΓòöΓòÉΓòÉΓòù`. The
   other way round, BBS art of just `█░█▒█▓` is valid UTF-8, and comes in as `۰۱۲`. Should the bottom
   row say when a source was read as code page 437?
5. **A quit doesn't notice that the saved file has gone.** After `w`, delete the file, or copy an
   older one over it. `q` exits without asking, and the only copy of the work is lost. You accepted
   this as rule 10.
6. **Not all damage to a work is noticed.** One that's cut short is refused, but with the byte for
   `H` changed to `J`, `Hi` prints as `Ji`, with no warning.
