laptop (1440x900) has no panes

ext (2560x480) is in region 1
┌────────────────────────────┬────────────────────────────────────────────────┐
│                            │                                                │
│                            │                                                │
│           editor           │                     video                      │
│          960x480           │                    1600x480                    │
│                            │                                                │
│                            │                                                │
└────────────────────────────┴────────────────────────────────────────────────┘
pane    x    y  width  height
editor  0    0  960    480
video   960  0  1600   480
