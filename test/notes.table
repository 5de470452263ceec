The smallest supported screen is 600x1.
W and H are the screen's width and height. Division rounds down.

region  width        height    tabs
1       1010 and up  1 and up  none
2       600 to 1009  1 and up  notes in editor

Region 1: width 1010 and up, height 1 and up

  width 1010 to 1209
    * notes stays at its minimum of 400
    pane    left     right
    editor  0        W - 410
    notes   W - 400  W

  width 1210 to 1509
    * notes grows from its minimum of 400
    pane    left         right
    editor  0            (2W - 20)/3
    notes   (2W + 10)/3  W

  width 1510 and up
    * notes stays at its maximum of 500
    pane    left     right
    editor  0        W - 510
    notes   W - 500  W

  height 1 and up
    pane    top  bottom
    editor  0    H
    notes   0    H

Region 2: width 600 to 1009, height 1 and up

  width 600 to 1009
    pane    left  right
    editor  0     W

  height 1 and up
    pane    top  bottom
    editor  0    H
