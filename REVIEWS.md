# Reviews

## 2027-01-09, at bb6885d

**No bug found.** There are five cases below for the owner to decide.

### What I tried
- 20,000 random layouts, against a model that I wrote apart from the project's. They had ties, limits
  that conflict, huge weights, `host=` and `monitor=`. I compared the table's formulas at both ends of
  every range, and its tabs. On three random desks each, I compared `place` and the dropped monitors,
  and checked that `draw` pictures each window once. All agreed, as do the 31 given cases.
- Odd text: panes named `host`, `tab` and `none`, misspelled numbers, `host=` values, lists and
  monitors, control characters, and a file that isn't UTF-8.
- A file cut at every byte, given twice over, or reached through a link, a table piped back in, and
  output that's full or closed.
- The limits: 199, 200 and 100,000 levels, and the largest sizes and positions. With 1,000 panes,
  `place` took 0.2 s, `draw` 1.3 s, and `table` 9 s for 574 MB.

### For the owner to decide
Each follows README.md or NOTES.md, but could hurt. The figures are from `place` with
`laptop=1440x900+0+0`.

1. **Should `host=` lose to a status bar?** Here chat is a tab of status, at 1440x24, without a message,
   though browser is visible at 470x876:

       column {
         row {
           pane editor min-width=500
           pane browser min-width=400
           pane mail min-width=400
           pane chat min-width=700 priority=1 host=browser
         }
         pane status height=24
       }

   Only the bar is 700 wide, so it "has room", and rule 8 overrules the wish. Adding `min-height=300`
   to chat puts it in browser. This is NOTES.md's open question, but there the rule keeps a tab out of
   a dock, and here it puts one in a bar.
2. **Should a wish be passed over for a pane that's smaller on this monitor?** Here chat is a tab of
   editor, which is 660 wide, and not of browser, which is 780. So it hides the code, which is what the
   ticket set out to stop, and has less room too. The editor only has 800 on a wider screen of the
   same region.

       row {
         pane editor min-width=600
         pane browser weight=2 min-width=700 max-width=780
         pane chat min-width=800 priority=1 host=browser
       }

3. **Should plugging in a monitor be able to stop everything from being placed?** This works on the
   laptop alone, with video as a tab. Add `ext=2560x1440+1440+0`, and nothing is placed: it exits 1 with
   `the layout needs 1600x1, and doesn't fit laptop (1440x900)`. Video is then the main monitor's last
   pane, so it can't collapse.

       row { pane editor min-width=600 monitor=ext  pane video min-width=1600 priority=1 }

4. **Should a monitor be dropped when it would fit once another had gone?** With
   `tiny=200x200+0+900 side=1280x1024+1440+0`, both are dropped, and all three panes are on the laptop.
   With those two in the other order, side is kept, and has chat, with video as its tab.

       row {
         pane editor min-width=600
         pane video min-width=1600 priority=1 monitor=side
         pane chat min-width=300 monitor=tiny,side
       }

5. **Should a `monitor=` name that differs only in case get a warning?** `monitor=hdmi-1` on a desk
   with `HDMI-1` sends the pane to the main monitor without a word, as if HDMI-1 were unplugged.
