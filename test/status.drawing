main (2560x1440) is in region 1
┌──────────────────────────────────────┬──────────────────────────────────────┐
│                                      │                                      │
│                                      │                                      │
│                                      │                                      │
│                                      │                                      │
│                                      │                                      │
│                                      │                                      │
│                                      │                                      │
│                                      │                                      │
│                video                 │                editor                │
│              1280x1416               │              1280x1416               │
│                                      │                                      │
│                                      │                                      │
│                                      │                                      │
│                                      │                                      │
│                                      │                                      │
│                                      │                                      │
│                                      │                                      │
│                                      │                                      │
│                                      │                                      │
├──────────────────────────────────────┴──────────────────────────────────────┤
│                                   status                                    │
└─────────────────────────────────────────────────────────────────────────────┘
pane    x     y     width  height
video   0     0     1280   1416    over its maximum height
editor  1280  0     1280   1416
status  0     1416  2560   24
