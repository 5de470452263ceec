# panes

`panes` works out where your windows should go on any screen, so that one layout serves both a laptop
and a desk of large monitors. You describe the windows once, as panes in rows and columns, and say how
small each may get and which matter least. It then draws the result for your monitors, prints a table
of formulas that covers every screen size, or lists the windows' positions for a script. It doesn't
move any windows itself.

## Getting started

Build the program with this command, from the top of the project:

    stet release -o out/panes

A layout is a small text file. This one is examples/notes.layout:

```
row gap=10 {
  pane editor weight=2 min-width=600
  pane notes min-width=400 max-width=500 priority=1
}
```

It puts an editor beside some notes, with 10 pixels between them. The editor is twice as wide as the
notes, as far as their limits allow. The notes have a priority, so when the screen is too narrow for
both, they *collapse* into a tab of the editor, which is then their *host*.

### Draw it on a screen

`draw` takes a layout and one or more screen sizes. It prints a rough picture for each, and then the
exact figures.

```
$ out/panes draw examples/notes.layout strip=2560x480 small=1000x200
strip (2560x480) is in region 1
┌─────────────────────────────────────────────────────────────┬───────────────┐
│                                                             │               │
│                                                             │               │
│                           editor                            │     notes     │
│                          2050x480                           │    500x480    │
│                                                             │               │
│                                                             │               │
└─────────────────────────────────────────────────────────────┴───────────────┘
pane    x     y  width  height
editor  0     0  2050   480
notes   2060  0  500    480

small (1000x200) is in region 2
┌─────────────────────────────────────────────────────────────────────────────┐
│                                                                             │
│                                   editor                                    │
│                                  1000x200                                   │
│                                   [notes]                                   │
│                                                                             │
│                                                                             │
└─────────────────────────────────────────────────────────────────────────────┘
pane    x  y  width  height
editor  0  0  1000   200     tabs: notes
```

### See the formulas for every screen

`table` shows the sizes at which the arrangement changes. It has a *region* for each rectangle of
screen sizes that shows the same panes. Find your region, and then its *range* for your width and its
range for your height. `right` and `bottom` are the first pixels past a pane.

```
$ out/panes table examples/notes.layout
The smallest supported screen is 600x1.
W and H are the screen's width and height. Division rounds down.

region  width        height    tabs
1       1010 and up  1 and up  none
2       600 to 1009  1 and up  notes in editor

Region 1: width 1010 and up, height 1 and up

  width 1010 to 1209
    * notes stays at its minimum of 400
    pane    left     right
    editor  0        W - 410
    notes   W - 400  W

  width 1210 to 1509
    * notes grows from its minimum of 400
    pane    left         right
    editor  0            (2W - 20)/3
    notes   (2W + 10)/3  W

  width 1510 and up
    * notes stays at its maximum of 500
    pane    left     right
    editor  0        W - 510
    notes   W - 500  W

  height 1 and up
    pane    top  bottom
    editor  0    H
    notes   0    H

Region 2: width 600 to 1009, height 1 and up

  width 600 to 1009
    pane    left  right
    editor  0     W

  height 1 and up
    pane    top  bottom
    editor  0    H
```

A starred line names a limit that takes effect there, and a row's or a column's limit may follow from
what's inside it. A row or a column is named by its line in the file, as in "the row on line 3", or
"the 2nd row on line 3" if several start there.

examples/desk.layout is a larger layout to try next. In any command, the file may be `-`, for standard
input.

## Layout files

A file holds one `row { … }`, `column { … }` or `pane NAME`, and rows and columns hold more of them.
Settings go after the name, or before the `{`. A name is made of ASCII letters, digits, `-`, `_` and
`.`. `#` starts a comment, which ends with its line. A line ends with LF, CR LF or CR.

| Setting | On | Meaning | Default |
|-|-|-|-|
| `weight=N` | any | Its share of its row's width, or of its column's height | 1 |
| `min-width=N`, `min-height=N` | any | Its smallest size, in pixels | 1 |
| `max-width=N`, `max-height=N` | any | Its largest size | none |
| `width=N`, `height=N` | any | A fixed size, which is both of those | |
| `gap=N` | row, column | The pixels between its visible children | 0 |
| `priority=N` | pane | It may collapse into a tab. A lower number collapses sooner | never collapses |
| `host=NAME` | pane | The one other pane, anywhere in the file, that it becomes a tab of when it collapses | the pane with the most room |
| `monitor=A,B` | any | The monitors that it asks for on a desk, best first, with no spaces | its group's |

Numbers and screen sizes go up to 2147483647, and a pane can be inside up to 199 rows and columns.

### Sizes

- **Sizes** are in proportion to the weights, except for children that are held at a limit. A row is
  as high as all of its children, so their limits on height are its limits too, and likewise for a
  column's width. Edges are worked out exactly, and then rounded down.
- **A maximum gives way** to a minimum, and to filling the space. When all the children have reached
  theirs, what's left is shared by weight among those that aren't fixed. If there are none, it goes
  to those that are partly fixed, and if there are none of those either, to them all.
- **Wholly fixed,** in width or in height, is a pane, row or column that declares a fixed size, and a
  row or column whose visible children are all wholly fixed.
- **Partly fixed** is any other row or column whose visible children fix its size, by being wholly or
  partly fixed themselves. For a row's height or a column's width, one such child is enough, so a
  row of a 30-pixel menu and a clock stays a bar. The other way, it takes all of them.
- **A row's or a column's own maximum** or fixed size gives way to what its children need, with their
  gaps, since only the screen's size collapses panes. If that happens with every pane visible, `table`
  and `draw` say so on standard error, in the order of the file and width before height:
  `panes: warning: the row on line 2 needs a width of 410, over its maximum of 300`. That doesn't
  change the exit code. A layout or a command line that's refused gets its error alone.

### Collapsing and hosts

- **Panes collapse** one at a time, lowest priority first, until the rest fit in both width and
  height. On a tie, the later one in the file goes first. The last pane always stays. There's one
  order for the whole layout, so a minor pane may collapse though it frees none of the missing space.
- **A collapsed pane with `host=`** becomes a tab of the pane that it names, whatever that pane's
  size. This can leave the tab below its minimum, though another pane has room. The wish is passed
  over, without a message, only if that pane has collapsed too or is on another monitor. The named
  pane's own `host=` isn't followed. A name that no other pane has is a mistake.
- **Any other collapsed pane** becomes a tab of the visible pane that offers it the most room, anywhere
  in the layout. The room is the lesser of that pane's width and the tab's minimum width, times the
  lesser of its height and the tab's minimum height. Sizes are taken in pixels, on the region's
  largest screen. A tie goes to the innermost row or column around the tab, then to the most
  important pane, and then to the earliest in the file.
- **A tab takes no space.** It shares its host's rectangle, and any tab bar is inside that.
- **Each tab is placed by itself,** so a collapsing pane's tabs needn't follow it. A tab has one host
  throughout a region, but two regions that show the same panes may differ.
- **A tab can still get less than its minimum.** Its `host=` may name a smaller pane, there may be no
  visible pane with room for it, and a host that has room on the region's largest screen may not on a
  smaller one.
- **A pane needs a minimum to be kept out of a bar.** Only its own minimums count, and not those of
  its row or column. With the default of 1, every pane has room for it, however thin.
- **A bar needs a fixed size or a maximum to keep tabs out of it.** Hosts are judged on the region's
  largest screen alone, where a bar with only a minimum is huge. So is one that has to stretch there,
  so if everything beside it has a maximum, give it a fixed size.

## Several monitors

A *desk* is one or more monitors with names and positions, each written as `NAME=WxH+X+Y`. Either `+`
may be `-`, and names are spelled as panes' are. The first monitor is the *main* one. Monitors may
touch or lie apart, but can't overlap or have the same name. On a desk, the panes are divided among the
monitors, and each monitor's part of the layout is its *share*.

`place` takes a desk, and prints a line for each pane, in the layout's order: pane, monitor, x, y,
width and height. x and y include the monitor's position. A tab has its host's figures, and then
`tab` and its host.

```
$ out/panes place examples/monitors.layout laptop=1440x900+0+500 right=1280x500+80+0
files laptop 0 500 286 876
editor laptop 294 500 1146 876
terminal right 80 0 792 500
call right 880 0 480 500
chat right 880 0 480 500 tab call
status laptop 0 1376 1440 24
```

`table FILE MONITORS...` takes a desk too, and so does `draw` if any monitor has a position. For each
monitor they print its region, and then its share's table or drawing, measured from its own corner.
One that's empty or dropped gets only `left (1080x1920) has no panes`. Without a desk, each monitor
gets the whole layout by itself, and `monitor=` has no effect.

- **A pane goes** to the first monitor in its own `monitor=` list that's on the desk. Failing that, it
  tries the lists of the groups around it, innermost first, and then goes to the main monitor.
- **A monitor's share** is the layout with the other monitors' panes taken out, as collapsing would
  take them out, though they don't become its tabs. The rules for sizes, regions, collapsing and hosts
  apply to each share by itself. Rows and columns keep the names that they have in the whole layout.
- **A monitor that's too small** for its share, even fully collapsed, is dropped as if it were
  unplugged, and the panes are shared out again. If several are, the last on the command line goes,
  and then the rest are looked at again. Each gets a warning, after those about the whole layout:
  `panes: warning: beamer (800x600) is too small for its panes, which need 1000x1`. That doesn't
  change the exit code.
- **The main monitor is never dropped.** If it's then too small for its share, and every pane of that
  share has a priority, the share's most important pane moves to the monitor that has the whole
  layout's most important pane, whatever its `monitor=` says. That's repeated until the share fits or
  is empty. No priority ranks above any, then the higher number, then the earlier in the file.
- **A moved pane** joins that monitor's share at its own place in the layout, as a window or a tab by
  the usual rules. Each move gets a warning, in order, after those about dropped monitors:
  `panes: warning: video doesn't fit laptop (1440x900), and goes to ext`. That doesn't change the exit
  code.
- **Nothing moves** if the main monitor's share has a pane without a priority, or has the layout's
  most important pane. If it's too small then, nothing is printed on standard output, and the error
  gives that share's need. A layout that fits the main monitor alone is never refused in this way.
- **A layout that no one screen could hold** is refused on a desk too, even if each share would fit,
  since it must always be able to gather on one monitor.

## The picture

The figures that `draw` lists are exact, and its picture is roughly to scale.

- **A box's width** is its share of the picture's width, give or take a tenth of the picture's width.
  Widths are measured from one line to the next.
- **Only gaps and very thin boxes** can put it further out, and names never do. Gaps are left out,
  except where that would squeeze out a pane in another row or column. Every box has at least one
  character inside.
- **To fit names,** a narrow picture is widened, up to 79 characters. A name that still doesn't fit is
  cut short, and the list below the picture has it in full.
- **A picture is only wider than 79** if it's this close to scale with every name in full, or if it
  has too many boxes across to give each its one character.

## Exit codes

| Code | Meaning |
|-|-|
| 0 | The command worked, though it may have printed warnings. |
| 1 | The layout has a mistake, or a monitor is too small. On a desk, only the main monitor counts. |
| 2 | The command line is wrong, or the file can't be read. |
| 3 | Some of the output was lost. |
| 141 | A pipe's reader stopped early, as `head` does. No message is printed. |

## What's proved, and what's tested

The main promises are proved for every layout, on any screen or desk that it's placed on:

- **Everything fits exactly.** The visible panes and the gaps fill every row and column, and the
  screen, to the pixel. No window is below its minimum or off its monitor, and no two overlap.
- **No pane is lost.** Each is on exactly one monitor, as a window or as a tab of a window there.
- **The least important pane collapses first,** and the later one on a tie. Only panes with a priority
  collapse, and they stop as soon as the rest can fit. Only the groups that they leave empty go with
  them, and all else keeps its order and its settings.
- **Every supported size is in exactly one range.** A screen that's at least as wide and as high as the
  "smallest supported screen" is in one region, and in one range each way. Any other is in none.
- **The three commands agree.** The windows and tabs that are worked out for `draw` and `place` are the
  ones that the table gives, which `place` moves by their monitor's position.
- **A layout that fits the main monitor alone is placed on any valid desk** with that main monitor.

These finer rules are proved too:

- Before rounding, sizes follow the rules under "Sizes" for weights, limits and stretching, and those
  rules allow just one answer. Something wholly fixed only stretches along a row or column if
  everything else along it is wholly fixed too.
- A range ends just where a limit takes effect, or with its region. What's said to stay at a limit has
  just that size throughout the range, and what's said to stretch has at least its maximum.
- A tab is in the pane that its `host=` names if that's visible, and otherwise in one that offers the
  most room. That's judged on the region's largest screen, so yours may have a roomier pane.
- There are as many warnings as overruled maximums, and each one's figures are right for the whole
  layout with every pane visible.
- On a desk, a pane is on the monitor that it was moved to, or else the one that its lists pick from
  those that weren't dropped. Each share is solved as a layout of its own, and a single monitor's is
  the whole layout. The main monitor is never dropped, and no pane moves if it holds its share.

The proofs cover what's worked out between reading and printing, and don't rule out a crash. Of the
reading, they only show that names differ, and that monitors don't overlap or pass the largest size.
Of the text, they only cover the table's first sentence and the words for staying at a limit or
stretching. The rest is only tested, on examples and on random layouts and desks:

- The printed formulas, starred lines, tabs, warnings and `place` lines are read back, and compared
  with a slow, plain model and with each other. That covers how ties between hosts go, which monitors
  are dropped, and which panes move where.
- The picture's boxes are measured for their order and their scale, with names of up to 100 letters.
- `host=` has to change nothing but its own pane's host, and line ends to change nothing at all.
- The reading of layouts and monitors, what's refused, the messages and the exit codes are mostly
  tested by examples. The three runs on this page are tested to print just what's shown.

## Working on the program

`stet test --scripts` runs the tests, and `stet prove --list-claims` lists the claims. NOTES.md has the
rules that must always hold, and the finer points that this page leaves out.

| To change | Start at |
|-|-|
| The commands and their messages | src/main.stet, with tests by subject in src/end_to_end/ |
| The layout's syntax | src/parser.stet |
| Regions, ranges and what one screen gets | `compile` in src/plan.stet, which has the main claims |
| Sizes | src/solver.stet, whose rules are stated in src/fairness.stet |
| Collapsing and hosts | src/collapse.stet and src/tabs.stet |
| Desks | `spread` in src/spreading.stet, and src/spots.stet for `place` |
| The table and the picture | src/report.stet and src/picture.stet |

The tests share the model in src/model.tests, the random layouts in src/generators.tests, and the
readers of printed output in src/readers.tests. The model and the `spec fn`s look like the code that
they check, and are kept apart from it so that one slip can't change both.
