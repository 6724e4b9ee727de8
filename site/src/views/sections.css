.sections { outline: none }
header { display: flex; align-items: center; justify-content: space-between }
/* This has room to wrap, and .length for three digits, so that a press doesn't move the buttons. */
.usage { min-height: 2lh; margin: .25rem 0 .3rem; align-content: center }
.advice { margin: .55rem 0 0 }
.usage, .advice { color: var(--muted-foreground); font-size: .78rem }

.ladder { gap: 3px }
.ladder :global(li) { min-width: 0; gap: .1rem; padding: .15rem .3rem .15rem .1rem }

.section { display: flex; flex: 1; gap: .35rem; align-items: center; min-width: 0 }
.swatch { flex: none; width: .35rem; height: 1.9rem; border-radius: 2px; background: #9b9893 }
.swatch.color { background: oklch(68% .14 var(--hue)) }

.title { display: grid; grid-template-columns: minmax(0, 1fr); flex: 1; gap: 0; min-width: 0; padding: .1rem .2rem; line-height: 1.3; text-align: start }
.title b { overflow: hidden; font-size: .88rem; font-weight: 600; text-overflow: ellipsis; white-space: nowrap }
.title:hover b { text-decoration: underline }
.title small { color: var(--muted-foreground); font-size: .73rem }
.title .overdue { color: var(--late); font-weight: 600 }

.section button[aria-pressed="true"]:not(:hover) { background: none }
.stepper { display: flex; align-items: center; border-radius: var(--radius); background: var(--desk) }
.length { min-width: 3ch; font-variant-numeric: tabular-nums; font-weight: 600; text-align: center }
