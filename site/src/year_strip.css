.year {
  display: grid;
  grid-template-columns: auto minmax(0, 1fr);
  gap: 0.1rem 0.9rem;
  padding: 0.55rem 1.5rem 0.35rem 0.6rem;
}

.year-key {
  display: grid;
  align-items: center;
  justify-items: center;
  font-size: 0.75rem;
  color: var(--muted-foreground);
}

.strip { position: relative; }

.weeks {
  display: block;
  width: 100%;
  height: 84px;
  cursor: crosshair;
  touch-action: pan-y;
  user-select: none;
}

.week rect { fill: var(--fate); transition: y 0.3s, height 0.3s; }
.chosen { fill: var(--chain); opacity: 0.12; }

/* The slider lies along the strip's middle line, and only its thumbs take the pointer. */
.thumbs {
  position: absolute;
  top: 50%;
  inset-inline: -16px;
  translate: 0 -50%;
  pointer-events: none;
}

.thumbs :global(input::-webkit-slider-thumb) { pointer-events: auto; }
.thumbs :global(input::-moz-range-thumb) { pointer-events: auto; }

.months { display: flex; }
.months button { flex-basis: 0; min-width: 0; padding-inline: 0; }
button[aria-pressed="true"] { background: var(--selected); color: var(--primary-text); }

/* On a phone the strip takes the whole width. */
@media (width < 760px) {
  .year { grid-template-columns: minmax(0, 1fr); padding: 0.5rem 1.2rem; }
  .year-key { display: flex; justify-content: space-between; }
  .year > button { order: 1; }
}
