dl { display: grid; gap: .3rem; max-width: 21rem; margin: .8rem 0 0 auto; font-variant-numeric: tabular-nums lining-nums }
dl div { display: flex; gap: 1rem; justify-content: space-between }
dt, dd { margin: 0; color: inherit; font: inherit }
.total { font: 600 1.35rem var(--font-heading) }
.over { color: var(--late); font-weight: 600 }
.under { color: var(--good); font-weight: 600 }
