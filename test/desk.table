main (1440x900) is in region 1
The smallest supported screen is 600x1.
W and H are the screen's width and height. Division rounds down.

region  width       height    tabs
1       600 and up  1 and up  none

Region 1: width 600 and up, height 1 and up

  width 600 and up
    pane    left  right
    editor  0     W

  height 1 and up
    pane    top  bottom
    editor  0    H

side (600x1024) is in region 2
The smallest supported screen is 400x1.
W and H are the screen's width and height. Division rounds down.

region  width       height    tabs
1       710 and up  1 and up  none
2       400 to 709  1 and up  notes in call

Region 1: width 710 and up, height 1 and up

  width 710 to 809
    * the 2nd column on line 2 stays at its minimum of 400
    pane   left  right
    call   0     400
    notes  410   W

  width 810 and up
    * the 2nd column on line 2 grows from its minimum of 400
    pane   left        right
    call   0           (W - 10)/2
    notes  (W + 10)/2  W

  height 1 and up
    pane   top  bottom
    call   0    H
    notes  0    H

Region 2: width 400 to 709, height 1 and up

  width 400 to 709
    pane  left  right
    call  0     W

  height 1 and up
    pane  top  bottom
    call  0    H
