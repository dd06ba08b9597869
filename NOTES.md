# Notes

## Open questions
- SPEC.md doesn't say whether cells that touch only at a corner are connected. Here they aren't, so
  a fill stays inside a thin ellipse or a slanted line.
- It doesn't list the respects in which cells can match. Here they are the character, the foreground
  color and the background color. With none chosen, every cell matches.
- It doesn't say which terminals the export is for. Here it is UTF-8 with the 256 indexed colors.

## Rules that must always hold
1. A fill paints the cells that are connected to the starting cell and match it in the respects that
   I chose. It paints all of them, and no others.
2. Flipping a stamp twice gives me back every character and color exactly.
3. Moving a floating selection never damages what lies under it until I drop it.
4. What I save opens again just as it was, with all its layers and stamps. A save that fails leaves
   the earlier file whole.
5. The export prints the picture that I see, has no color code that could be left out, and leaves my
   terminal in its usual colors.
6. I never lose work without being asked: any change can be undone, and quitting asks first.
