laptop (1280x200) is in region 2
┌──────────────────────────────────────────────┬──────────────────────────────┐
│                                              │                              │
│                    editor                    │           browser            │
│                   770x200                    │           500x200            │
│                                              │            [chat]            │
│                                              │                              │
└──────────────────────────────────────────────┴──────────────────────────────┘
pane     x    y  width  height
editor   0    0  770    200
browser  780  0  500    200     tabs: chat
