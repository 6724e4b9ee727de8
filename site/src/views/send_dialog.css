h2 { font-size: 1.45rem }
label { margin-top: .5rem; overflow-wrap: anywhere }
small { display: block; color: var(--muted-foreground); font-weight: 400 }
.alert { margin-top: .75rem }
