#suggest { align-self: start; justify-self: start; }
.caveat { font-size: 0.82rem; color: var(--muted-foreground); }

.suggestion {
  display: grid;
  gap: 0.5rem;
  padding: 0.6rem 0.8rem;
  border-radius: 8px;
  background: var(--muted);
}

dl { display: flex; justify-content: space-between; gap: 0.5rem; margin: 0; }
dt { font-size: 0.78rem; color: var(--muted-foreground); }
dd { margin: 0; font-size: 1.15rem; font-weight: 700; font-variant-numeric: tabular-nums; }
