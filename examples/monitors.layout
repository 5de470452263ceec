# desk.layout again, with some of its panes on other monitors when those are plugged in.
column {
  row gap=8 {
    pane files min-width=220 max-width=360 priority=2
    column weight=4 gap=8 {
      pane editor weight=3 min-width=720 min-height=480
      pane terminal min-height=200 max-height=400 priority=3 monitor=left,right
    }
    column weight=2 gap=8 max-width=800 monitor=right {
      pane call min-width=480 min-height=270 max-height=450 priority=4
      pane chat min-width=520 min-height=300 priority=1 monitor=left
    }
  }
  pane status height=24
}
