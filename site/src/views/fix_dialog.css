.fixes { width: min(46rem, 100vw - 1rem); max-width: none }
h2, h3, p { margin: 0 }
h2 { outline: none; font-size: 1.45rem }
h3 { margin-top: 1rem; font-size: 1.2rem }
.no-fix { margin-top: 1rem }
.wanted, .changes { overflow-wrap: anywhere }

.obstacles { display: grid; gap: .6rem; margin: .8rem 0 0; padding: .1rem .8rem; border-left: 3px solid var(--late) }

.fix {
  display: grid;
  grid-template-columns: 1fr auto auto;
  gap: .5rem .8rem;
  align-items: center;
  margin: .6rem 0 0;
  padding: .65rem .8rem;
  border: 1px solid var(--border);
  border-radius: 8px;
}
.changes { margin: 0; padding-left: 1.1rem; font-weight: 600 }
.changes li { margin: 0 }
.price { line-height: 1.2; text-align: end }
.price small { display: block; color: var(--muted-foreground) }
.preview { grid-column: 1 / -1 }

footer { display: flex; flex-wrap: wrap; gap: .5rem; align-items: center; justify-content: end }
footer small { flex: 1 1 14rem; color: var(--muted-foreground) }

@media (width < 34rem) {
  .fix { grid-template-columns: 1fr auto }
  .changes { grid-column: 1 / -1 }
  .price { text-align: start }
}
