#!/bin/sh
# Runs layouts far larger than any desktop's through the built program, $PROGRAM.
set -eu

# A row of 200 panes, each with its own limits and priority.
awk 'BEGIN {
  print "row gap=2 {"
  for (i = 0; i < 200; i++)
    printf "pane p%d weight=%d min-width=%d max-width=%d priority=%d\n",
      i, 1 + i % 7, 10 + 3 * i, 100 + 11 * i, i * 37 % 200
  print "}"
}' > wide

"$PROGRAM" table wide > table
test "$(grep -c '^Region ' table)" = 200

# Each window starts one gap after the last, and the final one ends at the screen's edge.
for width in 3840 100000 2147483647; do
  "$PROGRAM" draw wide "${width}x2160" > drawn
  awk -v width="$width" '
    /^p[0-9]/ { if ($2 != next_x + 0) bad = 1; next_x = $2 + $4 + 2 }
    END { exit bad || next_x - 2 != width }
  ' drawn
done

# The deepest nesting that's allowed, with the largest weights, on the largest screen.
awk 'BEGIN {
  for (i = 0; i < 199; i++)
    printf "%s gap=1 weight=%d { pane p%d weight=%d min-width=%d max-height=%d\n",
      i % 2 ? "row" : "column", 2147483647 - 2 * i, i, 1000003 + i, i + 2, 9000 + i
  print "pane p199"
  for (i = 0; i < 199; i++) print "}"
}' > deep

"$PROGRAM" draw deep 2147483647x2147483647 > drawn
test "$(grep -c '^p[0-9]' drawn)" = 200

# The same depth, with a bar at each level. No tab lands in one, and at last the editor has all.
awk 'BEGIN {
  for (i = 0; i < 199; i++)
    printf "column { pane bar%d height=3 pane p%d min-height=9 priority=%d\n", i, i, i * 37 % 199
  print "pane editor min-height=9"
  for (i = 0; i < 199; i++) print "}"
}' > bars

"$PROGRAM" table bars > table
test "$(grep -c '^Region ' table)" = 200
test "$(grep -c ' in bar' table)" = 0
test "$(grep '^200 ' table | grep -o ' in editor' | wc -l)" -eq 199
"$PROGRAM" draw bars 1440x606 > drawn
test "$(grep '^editor .* tabs: ' drawn | grep -o ' p[0-9]' | wc -l)" -eq 199

# The same depth on one line, with both of each row's maximums overruled.
awk 'BEGIN {
  for (i = 0; i < 199; i++) printf "row width=1 height=1 { pane p%d ", i
  printf "pane last min-height=2"
  for (i = 0; i < 199; i++) printf " }"
}' > overruled

"$PROGRAM" draw overruled 1440x900 2560x1440 > drawn 2> warnings
test "$(wc -l < warnings)" -eq 398
tail -n 1 warnings | grep -q 'the 199th row on line 1 needs a height of 2, over its maximum of 1$'

# A desk of 500 monitors, where each pane asks for its own and then the next. Every other monitor is
# too small, so 250 are dropped, and their neighbors have two panes each.
awk 'BEGIN {
  print "row {"
  for (i = 0; i < 500; i++) printf "pane p%d min-width=50 monitor=m%d,m%d\n", i, i, i + 1
  print "}"
}' > scattered

desk=$(awk 'BEGIN { for (i = 0; i < 500; i++) printf "m%d=%dx9+0+%d\n", i, i % 2 ? 100 : 49, 9 * i }')
"$PROGRAM" place scattered main=1x1-1+0 $desk > placed 2> warnings
test "$(grep -c 'is too small for its panes, which need 50x1$' warnings)" = 250
awk 'BEGIN {
  for (i = 0; i < 500; i++) { m = i + 1 - i % 2; print "p" i, "m" m, 50 * (i % 2), 9 * m, 50, 9 }
}' | cmp - placed
for command in table draw; do
  "$PROGRAM" $command scattered main=1x1-1+0 $desk > printed 2> warnings
  test "$(grep -c ' has no panes$' printed)" = 251
done

# The deepest nesting, with the outermost group's list deciding for the innermost pane.
sed '1s/^column/column monitor=far/' deep > asking
"$PROGRAM" place asking main=1x1+0+0 far=2147483647x2147483647-2147483647+2147483647 > placed
test "$(grep -c '^p[0-9]* far ' placed)" = 200

# The row of 200 again, where each pane names the next as its host, and the last names the first.
# That moves no window, and on the widest screen with a tab, p0 is in p1.
awk '/^pane/ { $0 = $0 " host=p" ++i % 200 } { print }' wide > wishing
"$PROGRAM" table wide | sed -n '/^Region 1:/,$p' > expected
"$PROGRAM" table wishing > table
sed -n '/^Region 1:/,$p' table | cmp - expected
grep -q '^2 .* p0 in p1$' table

# 999 panes all name the last one in the file, though the editor is nearer.
awk 'BEGIN {
  print "row { column { pane editor"
  for (i = 0; i < 999; i++) printf "pane p%d min-height=900 priority=1 host=last\n", i
  print "} pane last }"
}' > crowd

"$PROGRAM" place crowd main=1440x900+0+0 > placed
test "$(grep -c '^p[0-9]* main 720 0 720 900 tab last$' placed)" = 999

# 999 panes are each too wide for the main monitor, so they all move, the most important first.
awk 'BEGIN {
  print "row { pane editor monitor=ext"
  for (i = 1; i <= 999; i++) printf "pane p%d min-width=2000 priority=%d\n", i, i
  print "}"
}' > moving

"$PROGRAM" place moving main=1440x900+0+0 ext=1920x1080+1440+0 > placed 2> warnings
test "$(grep -c '^p[0-9]* ext 1440 0 1920 1080 tab editor$' placed)" = 999
awk 'BEGIN { for (i = 999; i > 0; i--) print "p" i, "ext" }' > expected
awk '{ print $3, $NF }' warnings | cmp - expected

# 1,000 thin panes with names of 1,000 letters each get one character, and the list has them in full.
awk 'BEGIN {
  for (i = 0; i < 1000; i++) name = name "n"
  print "row { pane editor"
  for (i = 0; i < 1000; i++) printf "pane %s%d width=1\n", name, i
  print "}"
}' > wordy

"$PROGRAM" draw wordy 2147483647x2147483647 > drawn
test "$(grep -o '│n' drawn | wc -l)" -eq 1000
test "$(grep -c '^n\{1000\}[0-9]' drawn)" = 1000
