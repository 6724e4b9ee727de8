.map { list-style: none; margin: .5rem 0; padding: 0; container-type: inline-size }

.signature {
  display: grid;
  grid-template: "folio sheet facts" "folio why why" / 3.9rem minmax(0, 1fr) 7.6rem;
  column-gap: .6rem;
  margin: 0;
  padding: .35rem .6rem .35rem .5rem;
  border-top: 1px solid var(--border);
  border-left: 4px solid var(--shipment);
}
.signature.late { background: color-mix(in oklab, var(--late) 7%, transparent) }

.folio { grid-area: folio; display: grid; align-content: center; line-height: 1.1 }
.folio b { font: 600 1.45rem/1.1 var(--font-heading) }
.folio small { font-size: .68rem; white-space: nowrap; color: var(--muted-foreground) }

.facts {
  grid-area: facts;
  display: flex;
  flex-wrap: wrap;
  gap: .25rem;
  align-content: end;
  justify-content: space-between;
  font-size: .78rem;
}
.due {
  flex-basis: 100%;
  padding: .1rem .4rem;
  border-radius: 4px;
  background: var(--shipment);
  color: var(--on-shipment);
  font-weight: 600;
  text-align: center;
}
.ink { display: flex; gap: .2rem; align-items: center; color: var(--muted-foreground) }
.cost { font-weight: 600; font-variant-numeric: tabular-nums }

.why { grid-area: why; margin: .15rem 0 0; font-size: .72rem; color: var(--muted-foreground) }
.late .why { color: var(--late); font-weight: 600 }
.legend { margin: 0; font-size: .76rem; color: var(--muted-foreground) }

.sheet { grid-area: sheet; display: grid; grid-template-columns: repeat(16, minmax(0, 1fr)); grid-auto-flow: dense }

.run {
  --photo: oklch(68% .14 var(--hue));
  --other-photo: oklch(83% .1 calc(var(--hue) + 25));
  display: grid;
  grid-row: 1;
  grid-template-columns: subgrid;
  align-content: end;
  gap: 0;
  padding: 0;
  border-radius: 0;
  transition: opacity .15s;
}
.dimmed { opacity: .4 }
.run.ink-black { --photo: #85827e; --other-photo: #c6c3be }

.run-name {
  grid-column: 1 / -1;
  padding-inline: 3px;
  font-size: .7rem;
  font-weight: 600;
  line-height: 1.35;
  text-align: start;
  white-space: normal;
  overflow-wrap: anywhere;
}
.callout { display: flex; gap: .2em; margin-top: 2px }
.callout::before { content: "↑" / "" }
.callout.spreads-left { flex-direction: row-reverse; text-align: end }
.blank .run-name { color: var(--muted-foreground); font-style: italic; font-weight: 400 }

/* A page is a right-hand one unless it has the class "left". The margins part the spreads. */
.page {
  position: relative;
  display: flex;
  align-items: end;
  justify-content: end;
  height: 2.55rem;
  margin: 0 3px 0 0;
  padding: 0 2px;
  background: #fffefb;
  box-shadow: 0 0 0 .5px #0005, 0 1px 2px #0003;
  color: #5c574f;
  font-size: .56rem;
  font-weight: 400;
  line-height: 1.3;
}
.page.left { justify-content: start; margin: 0 0 0 3px }

.page::before {
  --a: linear-gradient(var(--photo) 0 0) no-repeat;
  --b: linear-gradient(var(--other-photo) 0 0) no-repeat;
  --text: repeating-linear-gradient(#c9c4ba 0 1px, transparent 1px 3px) no-repeat;
  content: "";
  position: absolute;
  inset: 3px 3px 12px;
}
.layout-0::before { background: var(--a) 0 0 / 100% 62%, var(--text) 0 100% / 100% 28% }
.layout-1::before {
  background: var(--a) 0 0 / 56% 100%, var(--b) 100% 0 / 38% 47%, var(--b) 100% 100% / 38% 47%;
}
.layout-2::before {
  background: var(--b) 0 0 / 47% 38%, var(--b) 100% 0 / 47% 38%, var(--a) 0 100% / 100% 56%;
}
.layout-3::before {
  background: var(--b) 0 0 / 40% 50%, var(--text) 0 100% / 40% 40%, var(--a) 100% 0 / 54% 100%;
}
.blank .page::before { background: repeating-linear-gradient(transparent 0 5px, #d9e0ec 5px 6px) }

.overdue .run-name, .overdue.run-name { color: var(--late) }
.overdue .page { box-shadow: 0 0 0 1.5px var(--late) }
.overdue .page::before { background: repeating-linear-gradient(135deg, #c62f24 0 2px, #ffe3de 2px 5px) }

@container (width < 36rem) {
  .signature { grid-template: "folio facts" "sheet sheet" "why why" / auto 1fr; padding-right: .2rem }
  .folio { display: flex; gap: .4rem; align-items: baseline }
  .facts { gap: .5rem; align-items: center; align-content: center; justify-content: end }
  .due { flex-basis: auto }
  .page { height: 1.9rem; padding: 0 1px; font-size: .45rem }
  .page::before { inset: 2px 2px 10px }
}
