# panes

Compiles a nested window layout into a table of screen sizes, with a simple formula for each pane's
edges in each range, and draws the result for your monitors. It can spread one layout over a desk of
them, and list the windows for a script to move.

    stet release -o out/panes    # builds it
    out/panes table examples/desk.layout
    out/panes draw examples/desk.layout wide=3440x1440 main=2560x1440 portrait=1080x1920 laptop=1440x900
    out/panes place examples/monitors.layout main=2560x1440+0+0 left=1080x1920-1080-240

The file may be `-`, for standard input. The exit code is 1 for a mistake in the layout or a monitor
that's too small (on a desk, only the main one), 2 for a bad command line or an unreadable file, and
3 if output was lost. If a pipe's reader stops early, as `head` does, it ends quietly with 141.

## An example

This is examples/notes.layout:

```
row gap=10 {
  pane editor weight=2 min-width=600
  pane notes min-width=400 max-width=500 priority=1
}
```

The table has a *region* for each rectangle of screen sizes that shows the same panes. Find your
region, and then its range for your width and its range for your height. A starred line names a limit
that takes effect there, and a row's or a column's limit may follow from what's inside it. A row or a
column is named by its line in the file, as in "the row on line 3", or "the 2nd row on line 3" if
several start there. `right` and `bottom` are the first pixels past a pane.

```
$ out/panes table examples/notes.layout
The smallest supported screen is 600x1.
W and H are the screen's width and height. Division rounds down.

region  width        height    tabs
1       1010 and up  1 and up  none
2       600 to 1009  1 and up  notes in editor

Region 1: width 1010 and up, height 1 and up

  width 1010 to 1209
    * notes stays at its minimum of 400
    pane    left     right
    editor  0        W - 410
    notes   W - 400  W

  width 1210 to 1509
    * notes grows from its minimum of 400
    pane    left         right
    editor  0            (2W - 20)/3
    notes   (2W + 10)/3  W

  width 1510 and up
    * notes stays at its maximum of 500
    pane    left     right
    editor  0        W - 510
    notes   W - 500  W

  height 1 and up
    pane    top  bottom
    editor  0    H
    notes   0    H
...
```

```
$ out/panes draw examples/notes.layout strip=2560x480 small=1000x200
strip (2560x480) is in region 1
┌─────────────────────────────────────────────────────────────┬───────────────┐
│                                                             │               │
│                                                             │               │
│                           editor                            │     notes     │
│                          2050x480                           │    500x480    │
│                                                             │               │
│                                                             │               │
└─────────────────────────────────────────────────────────────┴───────────────┘
pane    x     y  width  height
editor  0     0  2050   480
notes   2060  0  500    480

small (1000x200) is in region 2
┌─────────────────────────────────────────────────────────────────────────────┐
│                                                                             │
│                                   editor                                    │
│                                  1000x200                                   │
│                                   [notes]                                   │
│                                                                             │
│                                                                             │
└─────────────────────────────────────────────────────────────────────────────┘
pane    x  y  width  height
editor  0  0  1000   200     tabs: notes
```

The figures are exact. Without a desk, each monitor gets the whole layout by itself, and `monitor=`
has no effect. The picture is roughly to scale:

- **A box's width** is its share of the picture's width, give or take a tenth of the picture's width.
  Widths are measured from one line to the next.
- **Only gaps and very thin boxes** can put it further out, and names never do. Gaps are left out,
  except where that would squeeze out a pane in another row or column. Every box has at least one
  character inside.
- **To fit names,** a narrow picture is widened, up to 79 characters. A name that still doesn't fit is
  cut short, and the list below the picture has it in full.
- **A picture is only wider than 79** if it's this close to scale with every name in full, or if it
  has too many boxes across to give each its one character.

## A desk

A desk is one or more monitors with names and positions, as `NAME=WxH+X+Y`. Either `+` may be `-`,
and names are spelled as panes' are. The first monitor is the *main* one. Monitors may touch or lie
apart, but can't overlap or have the same name.

`place` takes a desk, and prints a line for each pane, in the layout's order: pane, monitor, x, y,
width and height. x and y include the monitor's position. A tab has its host's figures, and then
`tab` and its host.

```
$ out/panes place examples/monitors.layout laptop=1440x900+0+500 right=1280x500+80+0
files laptop 0 500 286 876
editor laptop 294 500 1146 876
terminal right 80 0 792 500
call right 880 0 480 500
chat right 880 0 480 500 tab call
status laptop 0 1376 1440 24
```

`table FILE MONITORS...` takes a desk too, and so does `draw` if any monitor has a position. For each
monitor they print its region, and then its share's table or drawing, measured from its own corner.
One that's empty or dropped gets only `left (1080x1920) has no panes`.

- **A pane goes** to the first monitor in its own `monitor=` list that's on the desk. Failing that, it
  tries the lists of the groups around it, innermost first, and then goes to the main monitor.
- **A monitor's share** is the layout with the other monitors' panes taken out, as collapsing would
  take them out, though they don't become its tabs. The rules for sizes, regions, collapsing and hosts
  apply to each share by itself. Rows and columns keep the names that they have in the whole layout.
- **A monitor that's too small** for its share, even fully collapsed, is dropped as if it were
  unplugged, and the panes are shared out again. If several are, the last on the command line goes,
  and then the rest are looked at again. Each gets a warning, after those about the whole layout:
  `panes: warning: beamer (800x600) is too small for its panes, which need 1000x1`. That doesn't
  change the exit code.
- **The main monitor is never dropped.** If it's then too small for its share, and every pane of that
  share has a priority, the share's most important pane moves to the monitor that has the whole
  layout's most important pane, whatever its `monitor=` says. That's repeated until the share fits or
  is empty. No priority ranks above any, then the higher number, then the earlier in the file.
- **A moved pane** joins that monitor's share at its own place in the layout, as a window or a tab by
  the usual rules. Each move gets a warning, in order, after those about dropped monitors:
  `panes: warning: video doesn't fit laptop (1440x900), and goes to ext`. That doesn't change the exit
  code.
- **Nothing moves** if the main monitor's share has a pane without a priority, or has the layout's
  most important pane. If it's too small then, nothing is printed on standard output, and the error
  gives that share's need. A layout that fits the main monitor alone is never refused in this way.
- **A layout that no one screen could hold** is refused on a desk too, even if each share would fit,
  since it must always be able to gather on one monitor.

## Layout files

A file holds one `row { … }`, `column { … }` or `pane NAME`, and rows and columns hold more of them.
Settings go after the name, or before the `{`. A name is made of ASCII letters, digits, `-`, `_` and
`.`. `#` starts a comment, which ends with its line. A line ends with LF, CR LF or CR.

| Setting | On | Meaning | Default |
|-|-|-|-|
| `weight=N` | any | Its share of its row's width, or of its column's height | 1 |
| `min-width=N`, `min-height=N` | any | Its smallest size, in pixels | 1 |
| `max-width=N`, `max-height=N` | any | Its largest size | none |
| `width=N`, `height=N` | any | A fixed size, which is both of those | |
| `gap=N` | row, column | The pixels between its visible children | 0 |
| `priority=N` | pane | It may collapse into a tab. A lower number collapses sooner | never collapses |
| `host=NAME` | pane | The one other pane, anywhere in the file, that it becomes a tab of when it collapses | the pane with the most room |
| `monitor=A,B` | any | The monitors that it asks for on a desk, best first, with no spaces | its group's |

Numbers and screen sizes go up to 2147483647, and a pane can be inside up to 199 rows and columns.

- **Sizes** are in proportion to the weights, except for children that are held at a limit. A row is
  as high as all of its children, so their limits on height are its limits too, and likewise for a
  column's width. Edges are worked out exactly, and then rounded down.
- **A maximum gives way** to a minimum, and to filling the space. When all the children have reached
  theirs, what's left is shared by weight among those that aren't fixed. If there are none, it goes
  to those that are partly fixed, and if there are none of those either, to them all.
- **Wholly fixed,** in width or in height, is a pane, row or column that declares a fixed size, and a
  row or column whose visible children are all wholly fixed.
- **Partly fixed** is any other row or column whose visible children fix its size, by being wholly or
  partly fixed themselves. For a row's height or a column's width, one such child is enough, so a
  row of a 30-pixel menu and a clock stays a bar. The other way, it takes all of them.
- **A row's or a column's own maximum** or fixed size gives way to what its children need, with their
  gaps, since only the screen's size collapses panes. If that happens with every pane visible, `table`
  and `draw` say so on standard error, in the order of the file and width before height:
  `panes: warning: the row on line 2 needs a width of 410, over its maximum of 300`. That doesn't
  change the exit code. A layout or a command line that's refused gets its error alone.
- **Panes collapse** one at a time, lowest priority first, until the rest fit in both width and
  height. On a tie, the later one in the file goes first. The last pane always stays. There's one
  order for the whole layout, so a minor pane may collapse though it frees none of the missing space.
- **A collapsed pane with `host=`** becomes a tab of the pane that it names, whatever that pane's
  size. This can leave the tab below its minimum, though another pane has room. The wish is passed
  over, without a message, only if that pane has collapsed too or is on another monitor. The named
  pane's own `host=` isn't followed. A name that no other pane has is a mistake.
- **Any other collapsed pane** becomes a tab of the visible pane that offers it the most room, anywhere
  in the layout. The room is the lesser of that pane's width and the tab's minimum width, times the
  lesser of its height and the tab's minimum height. Sizes are taken in pixels, on the region's
  largest screen. A tie goes to the innermost row or column around the tab, then to the most
  important pane, and then to the earliest in the file.
- **A tab takes no space.** It shares its host's rectangle, and any tab bar is inside that.
- **Each tab is placed by itself,** so a collapsing pane's tabs needn't follow it. A tab has one host
  throughout a region, but two regions that show the same panes may differ.
- **A tab can still get less than its minimum.** Its `host=` may name a smaller pane, there may be no
  visible pane with room for it, and a host that has room on the region's largest screen may not on a
  smaller one.
- **A pane needs a minimum to be kept out of a bar.** Only its own minimums count, and not those of
  its row or column. With the default of 1, every pane has room for it, however thin.
- **A bar needs a fixed size or a maximum to keep tabs out of it.** Hosts are judged on the region's
  largest screen alone, where a bar with only a minimum is huge. So is one that has to stretch there,
  so if everything beside it has a maximum, give it a fixed size.

## What's proved, and what's tested

Proved, for every layout and every screen size:

- The visible panes and the gaps fill every row and column, and the screen, to the exact pixel.
- No visible pane is below its minimum or off the screen, and no two overlap.
- A monitor gets the windows and the tabs that the table gives for its size.
- A screen that's at least as wide and as high as the table's "smallest supported screen" is in
  exactly one region, one range of widths and one range of heights. Any other is in none.
- Before rounding, sizes follow the weights, except for children that are held at a limit. A row's or
  a column's limits include those of what's inside it.
- A child only passes its maximum when it has to span its group or the screen, or when all those along
  its group have reached theirs. The least fixed of them then share the excess by weight.
- Those two rules allow just one answer for each size.
- Along a row or column, something wholly fixed only stretches if everything else along it is wholly
  fixed too.
- No limit takes effect partway through a range. A range only ends with its region, or where something
  leaves its minimum or reaches its maximum.
- What's said to stay at a minimum or a maximum has just that size throughout the range. What's said
  to stretch has at least its maximum.
- Only panes with a priority collapse, and never while a less important one is visible. On a tie the
  later one goes first. Collapsing stops as soon as there's any way for the rest to fit.
- Collapsing only takes out those panes, and the groups that they leave empty. All else keeps its
  order, its gaps, its weight and its limits.
- No two panes have the same name. Each is either visible or a tab of one visible pane, which is the
  same throughout a region.
- Hosts follow three rules. "Room" in them is room on the region's largest screen, so on your own
  monitor a tab may be below its minimum even though another pane could hold it.
  - A tab is in the pane that its `host=` names if that pane is visible, whatever its size.
  - Any other tab is in a pane that offers it the most room.
  - So if any visible pane has room for such a tab's minimum, its host has.
- There are as many warnings about maximums as there are maximums that rows and columns can't keep to,
  and each one's figures are right. They're about the whole layout with every pane visible, even on a
  desk, where a share may need less.

Proved, for every layout and every valid desk:

- A layout that can be placed on the main monitor alone can be placed on the desk.

Proved, for every layout and every desk on which it's placed:

- No two of the desk's monitors overlap, or have the same name.
- Each pane is on exactly one monitor, as a window or as a tab of a window there. It's the monitor
  that it was moved to, or else the one that the `monitor=` lists pick from those that weren't dropped.
- A share is what collapsing the other monitors' panes would leave, and the rules above for sizes,
  ranges, collapsing and hosts hold for it. A single monitor's share is the whole layout.
- `place` has one entry for each pane, in the layout's order. It's the window that the share's
  formulas give for the pane or its host, moved by the monitor's position. Each lies wholly within its
  monitor, and no two windows overlap.
- The main monitor is never dropped, and no pane moves if it holds its share. Which other monitors are
  dropped, and which panes move where, is only tested.

The proofs are about what's worked out, after the file and the command line have been read and before
anything is printed. They don't rule out a crash. Of the reading, they only cover that names differ
and monitors don't overlap or pass the largest size. Of the text, they only cover the table's first
sentence, and the words for staying at a limit or stretching. The rest is only tested:

- That there's always an answer, with no crash.
- The printed formulas, which are put in their lowest terms. On random layouts they're worked out
  from their text, and compared with a plain model, and with the figures that `draw` lists.
- Which starred lines are printed, and for which pane or group: that each is true of the model's
  sizes, that what's said to grow or stretch does, and that none is missing. Each names just one
  pane or group, wherever the file's lines break.
- How ties between hosts go, and the printed tabs. The table's hosts are compared with the model's,
  and the drawing's with the table's.
- That `host=` changes nothing but its own pane's host. On random layouts and desks, `table` and
  `place` are compared with what they print without it.
- The printed warnings: their words, their order, and that each comes once. On random layouts they're
  compared with the model's.
- The picture: on random layouts, each window has a box of its own, on the right side of the others,
  and a gap is only drawn if it has to be. With names of up to 100 letters, each box's width is
  measured against its limit, and a name is only cut in a picture that's 79 wide.
- Which monitors are dropped, which panes move and where, their order and their warnings, when the
  main one is too small, and what's printed for a desk. On random desks, `place` is compared with the
  model, and with the printed tables and drawings. A desk of one monitor is compared with the same
  layout without `monitor=`, and a layout that only just fits the main monitor has to be placed.
  Which desks are refused, and the names of a share's rows and columns, are tested by examples.
- Reading layouts. On random files, no pane or group is lost or moved, and the output and messages
  are the same with any mix of line ends. Settings, monitors, the messages and the exit codes are
  tested by examples.

`stet prove --list-claims` lists the claims. The main ones are in src/plan.stet, the rules for
sizes are in src/fairness.stet, and those for desks are in src/spreading.stet and src/spots.stet.
