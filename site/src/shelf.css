.shelf { grid-area: shelf; display: grid; align-content: space-between; margin-left: 1rem; }
header { display: flex; align-items: center; justify-content: space-between; gap: 0.5rem; }
h3 { font-size: 0.95rem; line-height: 1.2; }
header p { font-size: 0.8rem; color: var(--muted-foreground); font-variant-numeric: tabular-nums; }

table { width: 100%; margin: 0; table-layout: fixed; border-collapse: separate; border-spacing: 0; }

th, td {
  box-sizing: border-box;
  padding: 0;
  border: 0;
  text-align: center;
  vertical-align: middle;
}

thead th {
  height: auto;
  vertical-align: bottom;
  line-height: 1.25;
  font-size: 0.72rem;
  font-weight: 400;
  color: var(--muted-foreground);
}

tbody :is(th, td) { height: var(--lane-height); border-top: 1px solid var(--border); }

/* The chart's lanes name the rows, but a screen reader still needs these. */
th.type { width: 0; overflow: hidden; white-space: nowrap; }

.bags div { display: flex; flex-wrap: wrap; justify-content: center; gap: 2px; }
.last-day { background: color-mix(in srgb, var(--avoidable) 8%, transparent); }
.total { font-weight: 600; font-variant-numeric: tabular-nums; }
.total.none { font-weight: 400; color: var(--muted-foreground); }

.bag {
  display: block;
  width: 8px;
  height: 12px;
  min-height: 0;
  padding: 0;
  border-radius: 2px 2px 4px 4px;
  background: var(--fate);
}

.bag[aria-pressed="true"] { outline: 1.5px solid var(--foreground); outline-offset: 1px; }

/* On a narrow screen the shelf goes below the chart, and needs its own row names. */
@media (width < 760px) {
  .shelf { margin: 0.6rem 0 0; }
  th.type { width: auto; text-align: start; }
  tbody :is(th, td) { height: 2rem; }
}
