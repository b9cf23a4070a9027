.heading { display: flex; align-items: center; margin-left: -0.5rem; }
.heading h2 { margin-left: 0.4rem; }

.waste-split { display: flex; flex-wrap: wrap; align-items: center; gap: 0.2rem 0.9rem; }
.waste-split p { color: var(--fate-text); white-space: nowrap; cursor: help; }
.waste-split b { font-size: 1.15rem; font-variant-numeric: tabular-nums; }

.bar {
  flex: 0 1 9rem;
  display: flex;
  height: 0.65rem;
  overflow: hidden;
  border-radius: 1rem;
  background: var(--secondary);
}

.bar i { background: var(--fate); transition: flex-grow 0.3s; }

.balance { font-size: 0.82rem; color: var(--muted-foreground); }
.balance b { color: var(--foreground); font-variant-numeric: tabular-nums; }

@media (width < 760px) {
  .bar { flex-basis: 100%; margin-top: 0.3rem; }
}
