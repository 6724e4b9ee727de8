ol, li { margin: 0; padding: 0; list-style: none }
small, .legend { color: var(--muted-foreground); font-size: .75rem }
.legend { margin: .75rem 0 0 }
.overdue { color: var(--late); font-weight: 600 }

.shipments { display: grid; grid-template-columns: repeat(auto-fit, minmax(8.5rem, 1fr)); gap: .5rem; outline: none }
.shipment {
  display: grid;
  grid-template-rows: auto auto 1fr auto auto;
  padding: .45rem .6rem;
  border-top: 4px solid var(--shipment);
  border-radius: var(--radius);
  background: var(--desk);
}
.shipment b { font: 600 1.35rem/1.2 var(--font-heading) }
.action { display: grid; align-items: end; min-height: 2.3rem }
.action :global(button:not(.primary)) { background: var(--card); box-shadow: 0 0 0 1px var(--border) }
.stays-closed { color: var(--caution) }
.load { display: flex; flex-wrap: wrap; gap: .3rem; min-height: 1.9rem; margin: .3rem 0 }
.load span {
  width: 1.5rem;
  height: 1.9rem;
  border-radius: 1px 4px 4px 1px;
  background: var(--shipment);
  box-shadow: inset 2px 0 #0002, 1px 1px 2px #0003;
  color: var(--on-shipment);
  font-size: .78rem;
  font-weight: 600;
  line-height: 1.9rem;
  text-align: center;
}

.timeline { --subject: 9.5rem; --slack: 5.6rem; position: relative; margin-top: 1rem; padding-top: 2.3rem }
.markers { position: absolute; inset: 2rem var(--slack) 0 var(--subject) }
.marker { position: absolute; height: 100%; border-left: 2px solid var(--shipment, var(--good)) }
.marker span { position: absolute; bottom: 100%; translate: -50%; font-size: .7rem; line-height: 1.25; text-align: center; white-space: nowrap }
.crowded { padding-top: 4.2rem }
.crowded .markers { top: 3.9rem }
.crowded .marker:nth-child(even) { top: -1.9rem; height: calc(100% + 1.9rem) }
.marker b { display: block }

.track {
  display: grid;
  grid-template-columns: var(--subject) 1fr var(--slack);
  align-items: center;
  min-height: 1.7rem;
  border-top: 1px solid var(--border);
}
.subject { overflow: hidden; padding-right: .5rem; font-size: .8rem; text-overflow: ellipsis; white-space: nowrap }
.lane { position: relative }
.bar, .dot { position: absolute; border-radius: 1rem }
.bar { top: -3px; height: 6px; background: var(--shipment) }
.dot { width: 11px; height: 11px; translate: -50% -50%; border: 2px solid var(--foreground); background: var(--card) }
.slack { text-align: end }

@media (width < 36rem) {
  .timeline { --subject: 5.5rem; --slack: 3.3rem }
  .subject small { display: block }
  .marker span { font-size: .52rem }
}
