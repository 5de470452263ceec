laptop (1440x900) is in region 2
┌─────────────────────────────────────────────────────────────────────┐
│                                 bar                                 │
├─────────────────────────────────────────────────────────────────────┤
│                                                                     │
│                                                                     │
│                                                                     │
│                                                                     │
│                                                                     │
│                                                                     │
│                                                                     │
│                                                                     │
│                               editor                                │
│                              1440x870                               │
│                             [terminal]                              │
│                                                                     │
│                                                                     │
│                                                                     │
│                                                                     │
│                                                                     │
│                                                                     │
│                                                                     │
│                                                                     │
└─────────────────────────────────────────────────────────────────────┘
pane    x  y   width  height
bar     0  0   1440   30
editor  0  30  1440   870     tabs: terminal
