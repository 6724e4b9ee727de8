.strip {
  display: grid;
  grid-template-columns: repeat(auto-fill, minmax(max(2.6rem, 100% / 12 - 2px), 1fr));
  gap: 2px;
  margin: 0;
  padding: 0;
  list-style: none;
}
li {
  overflow: hidden;
  margin: 0;
  border-radius: 3px;
  background: var(--shipment);
  color: var(--on-shipment);
  font-size: .68rem;
  font-weight: 600;
  text-align: center;
}
.slivers { display: flex; gap: 1px; height: 1.1rem; padding-bottom: 1px; background: var(--card) }
.slivers span { background: #9b9893 }
.slivers .color { background: oklch(68% .14 var(--hue)) }
.slivers .blank { background: #e9e5dc }
