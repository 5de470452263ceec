The smallest supported screen is 664x2.
W and H are the screen's width and height. Division rounds down.

region  width       height    tabs
1       664 and up  2 and up  none

Region 1: width 664 and up, height 2 and up

  width 664 and up
    * the row on line 1 stretches from its maximum of 664, to fill the space
    * the column on line 3 stretches from its maximum of 200, to fill the space
    * clock stretches from its maximum of 200, to fill the space
    * the column on line 7 stretches from its maximum of 400, to fill the space
    * video stretches from its maximum of 400, to fill the space
    pane    left          right
    dock    0             64
    clock   64            (2W - 536)/3
    editor  64            (2W - 536)/3
    video   (2W - 536)/3  W
    chat    (2W - 536)/3  W

  height 2 and up
    pane    top  bottom
    dock    0    H
    clock   0    H/2
    editor  H/2  H
    video   0    H/2
    chat    H/2  H
