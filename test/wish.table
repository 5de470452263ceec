The smallest supported screen is 1300x1.
W and H are the screen's width and height. Division rounds down.

region  width         height    tabs
1       2100 and up   1 and up  none
2       1300 to 2099  1 and up  chat in browser

Region 1: width 2100 and up, height 1 and up

  width 2100 to 2179
    * editor stays at its minimum of 600
    * chat stays at its minimum of 800
    pane     left     right
    editor   0        600
    browser  600      W - 800
    chat     W - 800  W

  width 2180 to 2379
    * editor grows from its minimum of 600
    * browser stays at its maximum of 780
    pane     left      right
    editor   0         W - 1580
    browser  W - 1580  W - 800
    chat     W - 800   W

  width 2380 and up
    * chat grows from its minimum of 800
    pane     left         right
    editor   0            (W - 780)/2
    browser  (W - 780)/2  (W + 780)/2
    chat     (W + 780)/2  W

  height 1 and up
    pane     top  bottom
    editor   0    H
    browser  0    H
    chat     0    H

Region 2: width 1300 to 2099, height 1 and up

  width 1300 to 1379
    * editor stays at its minimum of 600
    pane     left  right
    editor   0     600
    browser  600   W

  width 1380 to 2099
    * editor grows from its minimum of 600
    * browser stays at its maximum of 780
    pane     left     right
    editor   0        W - 780
    browser  W - 780  W

  height 1 and up
    pane     top  bottom
    editor   0    H
    browser  0    H
