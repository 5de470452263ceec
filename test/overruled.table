The smallest supported screen is 301x1.
W and H are the screen's width and height. Division rounds down.

region  width       height    tabs
1       411 and up  1 and up  none
2       301 to 410  1 and up  b in a

Region 1: width 411 and up, height 1 and up

  width 411 and up
    pane  left  right
    a     0     200
    b     210   410
    c     410   W

  height 1 and up
    pane  top  bottom
    a     0    H
    b     0    H
    c     0    H

Region 2: width 301 to 410, height 1 and up

  width 301 to 410
    pane  left  right
    a     0     300
    c     300   W

  height 1 and up
    pane  top  bottom
    a     0    H
    c     0    H
