.verdict { --tone: var(--late); border-top: 3px solid var(--tone); outline: none }
.verdict.ready { --tone: var(--good) }
header { display: flex; flex-wrap: wrap; gap: .5rem; align-items: center; min-height: 2.3rem; color: var(--tone) }
h2 { flex: 1; margin: 0; font-size: 1.4rem; white-space: nowrap }

.gauges { display: flex; flex-wrap: wrap; gap: .4rem .5rem; margin: .3rem 0 0 }
.gauges div { flex: auto }
dt, dd { margin: 0; color: var(--muted-foreground); font-size: .78rem }
dd b { color: var(--foreground); font: 600 1.35rem/1.2 var(--font-heading); font-variant-numeric: lining-nums }
.over b { color: var(--late) }

.caution, .reminder { display: flex; gap: .35rem; align-items: center; margin: .5rem 0 0; color: var(--caution); font-size: .84rem; font-weight: 600 }

.problem {
  display: flex;
  gap: .75rem;
  align-items: center;
  margin-top: .55rem;
  padding-top: .55rem;
  border-top: 1px solid var(--border);
}

@media (width < 30rem) {
  h2 { font-size: 1.05rem }
  dd b { display: block }
}
