# Reviews

## 2027-01-09, at bb6885d

**No bug found.** There are five cases below for the owner to decide.

### What I tried
- 20,000 random layouts, against a model that I wrote apart from the project's. They had ties, limits
  that conflict, huge weights, `host=` and `monitor=`. I compared the table's formulas at both ends of
  every range, and its tabs. On three random desks each, I compared `place` and the dropped monitors,
  and checked that `draw` pictures each window once. All agreed, as do the 31 given cases.
- Odd text: panes named `host`, `tab` and `none`, misspelled numbers, `host=` values, lists and
  monitors, control characters, and a file that isn't UTF-8.
- A file cut at every byte, given twice over, or reached through a link, a table piped back in, and
  output that's full or closed.
- The limits: 199, 200 and 100,000 levels, and the largest sizes and positions. With 1,000 panes,
  `place` took 0.2 s, `draw` 1.3 s, and `table` 9 s for 574 MB.

### For the owner to decide
Each follows README.md or NOTES.md, but could hurt. The figures are from `place` with
`laptop=1440x900+0+0`.

1. **Should `host=` lose to a status bar?** Here chat is a tab of status, at 1440x24, without a message,
   though browser is visible at 470x876:

       column {
         row {
           pane editor min-width=500
           pane browser min-width=400
           pane mail min-width=400
           pane chat min-width=700 priority=1 host=browser
         }
         pane status height=24
       }

   Only the bar is 700 wide, so it "has room", and rule 8 overrules the wish. Adding `min-height=300`
   to chat puts it in browser. This is NOTES.md's open question, but there the rule keeps a tab out of
   a dock, and here it puts one in a bar.
2. **Should a wish be passed over for a pane that's smaller on this monitor?** Here chat is a tab of
   editor, which is 660 wide, and not of browser, which is 780. So it hides the code, which is what the
   ticket set out to stop, and has less room too. The editor only has 800 on a wider screen of the
   same region.

       row {
         pane editor min-width=600
         pane browser weight=2 min-width=700 max-width=780
         pane chat min-width=800 priority=1 host=browser
       }

3. **Should plugging in a monitor be able to stop everything from being placed?** This works on the
   laptop alone, with video as a tab. Add `ext=2560x1440+1440+0`, and nothing is placed: it exits 1 with
   `the layout needs 1600x1, and doesn't fit laptop (1440x900)`. Video is then the main monitor's last
   pane, so it can't collapse.

       row { pane editor min-width=600 monitor=ext  pane video min-width=1600 priority=1 }

4. **Should a monitor be dropped when it would fit once another had gone?** With
   `tiny=200x200+0+900 side=1280x1024+1440+0`, both are dropped, and all three panes are on the laptop.
   With those two in the other order, side is kept, and has chat, with video as its tab.

       row {
         pane editor min-width=600
         pane video min-width=1600 priority=1 monitor=side
         pane chat min-width=300 monitor=tiny,side
       }

5. **Should a `monitor=` name that differs only in case get a warning?** `monitor=hdmi-1` on a desk
   with `HDMI-1` sends the pane to the main monitor without a word, as if HDMI-1 were unplugged.

## 2027-01-09, at d785ec6

**One small bug, in the picture.** No figure in a table, a drawing or `place` was seen to be wrong.

### The bug: `draw`'s picture can be far from scale
    column {
      row height=24 {
        pane workspaces width=120  pane notifications width=40  pane bluetooth width=40
        pane network width=40  pane battery width=40  pane title
      }
      row { pane editor  pane browser }
    }

`draw FILE laptop=1440x900` should show editor and browser about equally wide, since both are 720x876
and README.md says that the picture is "roughly to scale". It draws editor 60 characters wide and
browser 9. It also draws title, at 1,160 pixels, as wide as battery, at 40.

One row is enough. With `portrait=1080x1920`, editor has 680 of these 1,080 pixels, so it should be
much the widest box. It's the narrowest, at 8 characters against 14 and 10.

    row { pane file-browser width=200  pane editor  pane terminal width=200 }

### What I tried
I kept to what the last review didn't compare.
- 11,893 random layouts. I checked each starred line against the formulas for as long as it stands,
  that none is missing where a range begins or a pane passes its maximum, and the warnings about
  maximums. In 47,572 pictures, I checked the boxes' order, labels and scale, and the "over its maximum"
  remarks. Only the scale was wrong. Now and then a pane that's said to stretch shares so little with
  others that it gains no whole pixel, which I don't count as a bug.
- The command line: missing arguments, odd positions, mixed kinds of monitor, names that aren't UTF-8,
  a folder for a file, closed standard input, and a pipe that pauses inside a character or a CR LF.
- Large shapes with limits both ways: a 20 by 20 grid, a tree of 256 panes and a spiral of 199. `place`
  and `draw` took at most 0.3 s, and `table` 2.2 s.
- The other gaps that README.md and NOTES.md name, below.

### For the owner to decide
These go on from the five above. Each follows README.md or NOTES.md, but could hurt. The figures are
from `place` with `laptop=1440x900+0+0`, unless another monitor is given.

6. **Should a tab take its minimum from its group?** Here chat is a tab of dock, at 48x900, beside an
   editor of 1392x900. The column's 500 is why it collapsed, but doesn't count for its host. With the
   dock last in the row, or the minimum on chat itself, it's in editor.

       row {
         pane dock width=48
         pane editor min-width=1000
         column min-width=500 { pane chat priority=1 }
       }

7. **Should a bar with only a minimum get tabs?** Here chat is a tab of status, at 1440x24, though it
   asks for a height of 300. Unlike in case 1, giving both minimums doesn't help. With `height=24` on
   status, it's in browser, at 720x876.

       column {
         pane status min-height=24
         row weight=100 {
           pane editor min-width=600
           pane browser min-width=600
           pane chat min-width=1300 min-height=300 priority=1
         }
       }

8. **Should one pane's maximum hold back its neighbors?** On `main=2560x1440+0+0`, editor is only 270
   high, and terminal 1,170.

       column { row { pane editor  pane video max-height=270 }  pane terminal }

9. **Should a pane collapse when that frees nothing that's missing?** On `wide=3440x900+0+0`, video is
   too high, so chat is hidden too, with 2,440 pixels of width to spare. SPEC.md's "least important
   collapses first" asks for this.

       row { pane editor min-width=1000  pane video min-height=1000 priority=2  pane chat width=300 priority=1 }

10. **Should a bar that's alone on a monitor fill it?** With `ext=2560x1440+1440+0` as well, status is
    1440x900, without a message.

        column { row monitor=ext { pane editor  pane browser }  pane status height=24 }

11. **Should a mirrored monitor be refused?** `laptop=1920x1080+0+0 beamer=1920x1080+0+0` exits 2 and
    places nothing, so a script that passes on the system's monitors fails whenever one is mirrored.
