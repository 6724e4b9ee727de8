.options { display: grid; gap: .85rem }
.amounts { display: grid; grid-template-columns: 1fr 1fr; gap: .5rem }
.amount { width: 100%; min-width: 0 }
.amounts label, legend { font-size: .86rem; font-weight: 600 }

fieldset { display: block; min-width: 0; margin: 0; padding: 0; border: 0 }
legend { margin: 0 0 .3rem; padding: 0 }
.note { display: block; margin-top: .3rem; color: var(--muted-foreground); font-size: .72rem }
.tiles { display: grid; grid-template-columns: repeat(3, 1fr); gap: .3rem }
.tiles:has(> :nth-child(8)) { grid-template-columns: repeat(4, 1fr) }

.option {
  position: relative;
  display: grid;
  gap: 0;
  justify-content: center;
  justify-items: center;
  padding: .35rem .1rem;
  border: 1px solid var(--input);
  border-radius: var(--radius);
  line-height: 1.3;
  white-space: nowrap;
}
.option b { font-size: .82rem; font-weight: 600 }
.option b :global(svg) {
  position: absolute;
  top: -4px;
  right: -3px;
  width: 15px;
  height: 15px;
  padding: 2px;
  border-radius: 50%;
  background: var(--card);
  color: var(--caution);
}
.option small { color: var(--muted-foreground); font-size: .7rem }
.option:hover { border-color: var(--primary) }

.option[aria-pressed="true"] { border-color: var(--primary); background: var(--primary); color: var(--primary-foreground) }
.option[aria-pressed="true"] small { color: inherit }

.option.blocked { border-style: dashed; background: var(--desk); color: var(--muted-foreground) }
.option.blocked small { color: var(--caution) }
