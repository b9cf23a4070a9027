.levels {
  display: grid;
  grid-template-columns: minmax(0, 15rem) minmax(0, 3fr) minmax(0, 2fr);
  gap: 0.8rem 2rem;
}

header { grid-column: 1 / -1; }
header p { color: var(--muted-foreground); }
h3 { font-size: 0.95rem; }

select { width: 100%; min-height: 0; height: 1.9rem; padding-block: 0; }
select.set { background-color: var(--selected); font-weight: 600; }

@media (width < 1100px) {
  .levels { grid-template-columns: minmax(0, 15rem) minmax(0, 1fr); }
}

@media (width < 760px) {
  .levels { grid-template-columns: minmax(0, 1fr); }
}
