The smallest supported screen is 600x1.
W and H are the screen's width and height. Division rounds down.

region  width         height    tabs
1       1420 and up   1 and up  none
2       1110 to 1419  1 and up  chat in browser
3       600 to 1109   1 and up  chat in editor, browser in editor

Region 1: width 1420 and up, height 1 and up

  width 1420 to 2019
    * browser stays at its minimum of 500
    pane     left           right
    editor   0              (2W - 1040)/3
    browser  (2W - 1010)/3  (2W + 490)/3
    chat     (2W + 520)/3   W

  width 2020 and up
    * browser grows from its minimum of 500
    pane     left         right
    editor   0            (W - 20)/2
    browser  W/2          (3W - 20)/4
    chat     (3W + 20)/4  W

  height 1 and up
    pane     top  bottom
    editor   0    H
    browser  0    H
    chat     0    H

Region 2: width 1110 to 1419, height 1 and up

  width 1110 to 1419
    * browser stays at its minimum of 500
    pane     left     right
    editor   0        W - 510
    browser  W - 500  W

  height 1 and up
    pane     top  bottom
    editor   0    H
    browser  0    H

Region 3: width 600 to 1109, height 1 and up

  width 600 to 1109
    pane    left  right
    editor  0     W

  height 1 and up
    pane    top  bottom
    editor  0    H
