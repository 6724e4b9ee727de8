@import "stet/look";

@palette { color: #24476b; gray: warm }

:root {
  --font-size: 14px;
  --font-heading: "Iowan Old Style", "Palatino Linotype", Georgia, "Liberation Serif", serif;
  --radius: 6px;
  --desk: light-dark(#f4efe5, #100f0e);
  --late: light-dark(#b8281e, #ff8f84);
  --caution: light-dark(#8a5300, #f0b95a);
  --good: light-dark(#1d6b45, #6fd19f);
}

html, body { background: var(--desk) }
/* A scroll bar that came and went would move buttons sideways as she pressed them. */
html { overflow-y: scroll; scroll-padding-top: 4rem }
:root:has(:modal) { overflow: hidden }
h2, h3 { font-family: var(--font-heading); font-variant-numeric: lining-nums }

/* The shipments get darker as they get later, and the final one stands apart. */
.shipment-first { --shipment: #bcdde0; --on-shipment: #12363b }
.shipment-second { --shipment: #6fb1c4; --on-shipment: #0b2731 }
.shipment-third { --shipment: #2f6690; --on-shipment: #fff }
.shipment-final { --shipment: #f2b13c; --on-shipment: #3d2800 }
.shipment-final.late { --shipment: #c62f24; --on-shipment: #fff }
:is(.shipment-first, .shipment-second, .shipment-third, .shipment-final).sent { --shipment: #2c7a53; --on-shipment: #fff }

.ink-mark { flex: none }

/* A browser drops a press that began on an icon, if the icon has gone by the time it ends. */
button svg { pointer-events: none }

/* A file's name can be long, with no space to break at. */
.toast { overflow-wrap: anywhere }

.panel {
  min-width: 0;
  padding: .7rem .9rem .85rem;
  border-radius: 8px;
  background: var(--card);
  box-shadow: 0 0 0 1px var(--border), 0 1px 3px #0001;
}
.panel-title { margin: 0; font-size: 1.3rem }
