.explanation { flex: 1; min-width: 0; overflow-wrap: anywhere }
.explanation p { margin: 0; font-size: .84rem; line-height: 1.4 }

.blockers { display: flex; flex-wrap: wrap; gap: .25rem; margin: .3rem 0 0; padding: 0; list-style: none; font-size: .72rem }
.blockers::before { content: "Blocked by"; color: var(--muted-foreground) }
.blockers li { margin: 0; padding: 0 .45rem; border-radius: 1rem; background: color-mix(in oklab, #f2b13c 24%, transparent) }
