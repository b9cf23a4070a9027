.setup {
  display: grid;
  grid-template-columns: minmax(0, 3fr) minmax(0, 2fr);
  gap: 0.8rem 1.6rem;
  align-content: start;
}

header { grid-column: 1 / -1; }
header p { color: var(--muted-foreground); }

.outcome {
  display: flex;
  justify-content: space-between;
  gap: 0.5rem;
  margin: 0;
  padding: 0.6rem 0.8rem;
  border-radius: 8px;
  background: var(--muted);
}

.outcome dt { font-size: 0.78rem; color: var(--fate-text); }

.outcome dd {
  margin: 0;
  font-size: 1.5rem;
  font-weight: 700;
  line-height: 1.15;
  color: var(--fate-text);
  font-variant-numeric: tabular-nums;
}

.lever { display: flex; justify-content: space-between; }

.years {
  display: flex;
  flex-wrap: wrap;
  justify-content: space-between;
  gap: 0.3rem;
  margin-top: auto;
}

@media (width < 760px) {
  .setup { grid-template-columns: minmax(0, 1fr); }
}
