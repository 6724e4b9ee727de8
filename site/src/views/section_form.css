h2 { font-size: 1.45rem; overflow-wrap: anywhere }
select, .pair input { width: 100%; min-width: 0 }
.pair { display: grid; grid-template-columns: repeat(2, minmax(0, 1fr)); gap: .75rem; align-items: end }
.forecast { margin: -.4rem 0 0; color: var(--muted-foreground); font-size: .82rem }
