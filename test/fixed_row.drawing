strip (1920x600) is in region 1
┌──────────────────────────────────────┬──────────────────────────────────────┐
│                 menu                 │                clock                 │
├──────────────────────────────────────┼──────────────────────────────────────┤
│                                      │                                      │
│                                      │                                      │
│                                      │                                      │
│                video                 │                editor                │
│               960x570                │               960x570                │
│                                      │                                      │
│                                      │                                      │
│                                      │                                      │
│                                      │                                      │
└──────────────────────────────────────┴──────────────────────────────────────┘
pane    x    y   width  height
menu    0    0   960    30
clock   960  0   960    30
video   0    30  960    570     over its maximum height
editor  960  30  960    570
