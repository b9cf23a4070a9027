.lane-names { grid-area: names; display: grid; align-content: start; }

.lane-names b {
  display: flex;
  align-items: center;
  border-top: 1px solid var(--border);
  font-size: 0.8rem;
}

.axis { grid-area: axis; position: relative; height: 1.35rem; align-self: end; overflow: hidden; }

.axis span {
  position: absolute;
  padding-left: 4px;
  border-left: 1px solid var(--border);
  font-size: 0.72rem;
  line-height: 1.35rem;
  color: var(--muted-foreground);
  white-space: nowrap;
}

.lifelines {
  grid-area: lines;
  display: block;
  width: 100%;
  max-width: none;
  overflow: hidden;
  user-select: none;
  cursor: col-resize;
  touch-action: pan-y;
}

.weekend { fill: var(--foreground); opacity: 0.03; }
.rule { stroke: var(--border); }

.cursor { stroke: var(--foreground); opacity: 0.7; pointer-events: none; }

/* The slider's track is invisible, and its thumb is the handle at the top of the cursor. */
.cursor-slider {
  --primary: var(--foreground);
  grid-area: axis;
  z-index: 1;
  align-self: end;
  width: calc(100% + 12px);
  max-width: none;
  height: 14px;
  min-height: 0;
  margin: 0 -6px -1px;
  padding: 0;
  background: none;
  appearance: none;
  cursor: col-resize;
}

.cursor-slider::-webkit-slider-runnable-track { height: 12px; background: none; }
.cursor-slider::-moz-range-track { background: none; }

.cursor-slider::-webkit-slider-thumb {
  width: 12px;
  height: 12px;
  margin: 0;
  border: 0;
  border-radius: 50%;
  background: var(--foreground);
  box-shadow: none;
  appearance: none;
}

.cursor-slider::-moz-range-thumb {
  width: 12px;
  height: 12px;
  border: 0;
  border-radius: 50%;
  background: var(--foreground);
}

.unit { stroke: var(--fate); stroke-linecap: round; }
.life { stroke-width: 1.5; }
.unspent { stroke-width: 1; stroke-dasharray: 1 3; stroke-linecap: butt; opacity: 0.9; }
.unit:is(.avoidable, .oversupply, .saved) .life { stroke-width: 3; }
.expiry { stroke-width: 2; }
.target { fill: var(--fate); stroke: none; opacity: 0; cursor: pointer; }
.target:hover { opacity: 0.5; }
.marks { transition: opacity 0.25s; }
.dimmed { opacity: 0.62; }
.margin { fill: var(--paper); opacity: 0.6; pointer-events: none; }

/* When a swap is made, each order's dot slides to its new unit. */
.order { fill: var(--issued-dot); transition: cy 0.6s ease-in-out, fill 0.6s; }
.order.substituted { fill: var(--card); stroke: var(--issued-dot); stroke-width: 1.3; r: 2.4px; }
.order.swapped { --issued-dot: var(--chain); r: 3.6px; }
.order:has(> .selects) { cursor: pointer; }
.order.missed { r: 4px; fill: var(--missed); stroke: var(--card); stroke-width: 1; }

.crowded .life { stroke-width: 1; }
.crowded .unit { stroke-linecap: butt; }
.crowded .unit:is(.avoidable, .oversupply, .saved) .life { stroke-width: 4; }
.crowded :is(.unspent, .expiry) { display: none; }
.crowded .order { r: 1px; stroke-width: 0.6; }
.crowded .order:is(.missed, .swapped) { r: 2.5px; }

.legend {
  display: flex;
  flex-wrap: wrap;
  gap: 0.2rem 1.1rem;
  margin: 0;
  padding: 0;
  list-style: none;
  font-size: 0.78rem;
  color: var(--muted-foreground);
}

.legend li { display: flex; align-items: center; gap: 0.45rem; margin: 0; }
.key { position: relative; width: 20px; height: 3px; background: var(--fate); }

.key::after {
  content: "";
  position: absolute;
  right: 0;
  top: 50%;
  translate: 0 -50%;
  width: 2px;
  height: 9px;
  background: var(--fate);
}

.key.issued { height: 1.5px; }

.key:is(.issued, .saved)::after {
  width: 7px;
  height: 7px;
  border-radius: 50%;
  background: var(--issued-dot);
}

.key.saved { --issued-dot: var(--chain); }
.key.substituted::after {
  box-sizing: border-box;
  background: var(--card);
  border: 1.5px solid var(--issued-dot);
}

.key.missed { width: 9px; height: 9px; border-radius: 50%; background: var(--missed); }
.key.unspent { height: 0; border-top: 2px dotted var(--issued); }
.key:is(.missed, .unspent)::after { content: none; }

/* A phone has room for about five labels. */
@media (width < 760px) {
  .axis:has(span:nth-child(6)) span:nth-child(even) { display: none; }
}
