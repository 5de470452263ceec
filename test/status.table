The smallest supported screen is 1x324.
W and H are the screen's width and height. Division rounds down.

region  width       height      tabs
1       801 and up  324 and up  none
2       1 to 800    324 and up  editor in video

Region 1: width 801 and up, height 324 and up

  width 801 to 1599
    * editor stays at its minimum of 800
    pane    left     right
    video   0        W - 800
    editor  W - 800  W
    status  0        W

  width 1600 and up
    * editor grows from its minimum of 800
    pane    left  right
    video   0     W/2
    editor  W/2   W
    status  0     W

  height 324 and up
    * the column on line 1 stretches from its maximum of 324, to fill the space
    * the row on line 2 stretches from its maximum of 300, to fill the space
    * video stretches from its maximum of 300, to fill the space
    pane    top     bottom
    video   0       H - 24
    editor  0       H - 24
    status  H - 24  H

Region 2: width 1 to 800, height 324 and up

  width 1 to 800
    pane    left  right
    video   0     W
    status  0     W

  height 324 and up
    * the column on line 1 stretches from its maximum of 324, to fill the space
    * the row on line 2 stretches from its maximum of 300, to fill the space
    * video stretches from its maximum of 300, to fill the space
    * status stretches from its maximum of 24, to fill the space
    pane    top          bottom
    video   0            (H + 276)/2
    status  (H + 276)/2  H
