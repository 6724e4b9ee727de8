header { display: flex; flex-wrap: wrap; gap: .4rem; align-items: center; margin-bottom: .4rem }
h3 { margin: 0 auto 0 0; font-size: 1.15rem }
.refusal { display: grid; gap: .3rem; padding: .1rem .8rem; border-left: 3px solid var(--late) }
.refusal > p, .note { margin: 0; font-size: .84rem }
.note { color: var(--muted-foreground) }
