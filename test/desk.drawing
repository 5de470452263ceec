main (3840x1080) is in region 1
┌───────┬─────────────────────────────────────────────────────────────────────┐
│       │                                                                     │
│       │                                                                     │
│       │                                                                     │
│ files │                               editor                                │
│       │                              3472x1056                              │
│       │                                                                     │
│       │                                                                     │
│       │                                                                     │
├───────┴─────────────────────────────────────────────────────────────────────┤
│                                   status                                    │
└─────────────────────────────────────────────────────────────────────────────┘
pane    x    y     width  height
files   0    0     360    1056
editor  368  0     3472   1056
status  0    1056  3840   24

tv (1920x1080) has no panes

right (1920x480) is in region 3
┌───────────────────────────────────────────────────┬─────────────────────────┐
│                                                   │                         │
│                                                   │                         │
│                                                   │          call           │
│                     terminal                      │         638x480         │
│                     1274x480                      │         [chat]          │
│                                                   │                         │
│                                                   │                         │
│                                                   │                         │
└───────────────────────────────────────────────────┴─────────────────────────┘
pane      x     y  width  height
terminal  0     0  1274   480     over its maximum height
call      1282  0  638    480     tabs: chat; over its maximum height
