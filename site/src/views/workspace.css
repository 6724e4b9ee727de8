.work { padding-top: .2rem }
header { display: flex; flex-wrap: wrap; gap: .4rem .75rem; align-items: center; justify-content: end }
.panes { flex: auto; min-width: 0; margin: 0 }
.pane { margin: 0; padding: .6rem 0 0 }
