strip (1920x600) is in region 1
┌──────────────────────────────────────┬──────────────────────────────────────┐
│                 menu                 │                clock                 │
├──────────────────────────────────────┴──────────────────────────────────────┤
│                                                                             │
│                                                                             │
│                                                                             │
│                                   editor                                    │
│                                  1920x546                                   │
│                                                                             │
│                                                                             │
│                                                                             │
├─────────────────────────────────────────────────────────────────────────────┤
│                                   status                                    │
└─────────────────────────────────────────────────────────────────────────────┘
pane    x    y    width  height
menu    0    0    960    30
clock   960  0    960    30
editor  0    30   1920   546     over its maximum height
status  0    576  1920   24
