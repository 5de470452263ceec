row gap=10 {
  pane editor weight=2 min-width=600
  pane notes min-width=400 max-width=500 priority=1
}
