# Notes

## Rules that must always hold
On a desk, the rules about sizes, collapsing, ranges and hosts are about each monitor's share by itself.

1. My panes and the gaps that I declared fill their container to the exact pixel.
2. No two of my windows overlap, and every window lies wholly within its monitor.
3. No pane that I can see is smaller than its minimum.
4. A pane never collapses while a less important one is visible, or while everything fits.
5. No pane gets lost. On any desk it's on exactly one monitor, as a window or as a tab of exactly one
   window there, the same one in the table and the drawing.
6. Every supported screen size is in exactly one range of the table.
7. The rectangles that `draw` shows are the ones that the table's formulas give, and so are those that
   `place` lists, moved by their monitors' positions.
8. A tab is always in the pane that its `host=` names, if that pane is visible on its monitor. Any
   other tab is in a pane that has room for its minimum on its region's largest screen, if any has.
9. `host=` changes nothing but its own pane's host: no window's place, size or monitor, no other
   tab's host, and not which panes collapse or in what order.
10. Along a row or column, something wholly fixed only stretches if everything else along it is
    wholly fixed too.
11. A layout gives the same output and messages whether its lines end with LF, CR LF, CR or a mix.
12. My layout can always gather on one monitor, where I get just what the whole layout gives at that
    size, whatever `monitor=` says. So one that no screen could hold is refused, on a desk too.
13. A layout that can be placed on my main monitor alone can be placed on any valid desk with that
    main monitor.
14. However long my panes' names are, they never put a box's width further from its share than a tenth
    of the picture's width. A box is only further out if it would be as far out with no names at all.

## Other rules
- A pane's maximum across its row or column holds that whole group back, even if its neighbors could
  use more. If a neighbor's minimum is above that maximum, the group stays at that minimum.
- An equal minimum and maximum on one pane or group are a fixed size. Limits on different ones that
  merely meet or conflict aren't.
- A group whose panes have all collapsed goes, along with its own limits and the gap beside it.
- Tabs are listed in the order in which they collapsed.
- A collapse that lets no more screens fit has no region of its own, so two panes can collapse at
  the same size.
- A range also begins where something starts to stretch past its maximum, even if the formulas stay
  the same. "and up" means up to 2147483647.
- A starred line stands until a later range of the region has another about the same pane or group.
  Nothing is said to grow from its minimum until it does.
- If names would put a picture out of scale, it's widened only as far as it takes to fit them all with
  a space on each side. Failing that, the spaces go, and then the longest names are cut first, with no
  mark. Such a picture stays two characters inside the limit on scale, so that it keeps to it however
  a box's lines are counted.
- Without a desk, a monitor that's too small is named on standard error, and the others are still
  drawn. A monitor that's misspelled stops the command before anything is drawn.
- A desk is checked before the layout is read, and only its first mistake is reported. Monitors that
  overlap are refused even if one mirrors the other, or would be empty or dropped.
- A monitor that's dropped stays dropped, even if it would fit once another had gone. Its warning is
  printed even if the main monitor then turns out to be too small.
- A bar that's alone on a monitor fills it, without a message.
- Monitors' names are case-sensitive. A `monitor=` list may repeat a name, or have one that's on no
  desk, and gets no warning for it. A name that starts with `-` has to follow `--` on the command line.
- A monitor can be named `row`, `column` or `pane`, but a list that's just that word has to come
  straight after its `=`. After a space, the word starts what comes next, and the list is empty.
- Warnings are printed before the table or the drawings. A monitor that's too small isn't a refusal,
  so its error follows them. A warning that can't be written doesn't change the exit code.
- A pane can't be named `row`, `column` or `pane`, and no two panes can have the same name.
- A mistake in `host=` is refused even if nothing would collapse. A name that no pane has is only
  reported once the whole file has been read, and only the first such name.
