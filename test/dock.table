The smallest supported screen is 964x1.
W and H are the screen's width and height. Division rounds down.

region  width        height    tabs
1       1464 and up  1 and up  none
2       964 to 1463  1 and up  chat in editor

Region 1: width 1464 and up, height 1 and up

  width 1464 to 1863
    * editor stays at its minimum of 900
    pane    left  right
    dock    0     64
    editor  64    964
    chat    964   W

  width 1864 and up
    * editor grows from its minimum of 900
    pane    left        right
    dock    0           64
    editor  64          (W + 64)/2
    chat    (W + 64)/2  W

  height 1 and up
    pane    top  bottom
    dock    0    H
    editor  0    H
    chat    0    H

Region 2: width 964 to 1463, height 1 and up

  width 964 to 1463
    pane    left  right
    dock    0     64
    editor  64    W

  height 1 and up
    pane    top  bottom
    dock    0    H
    editor  0    H
