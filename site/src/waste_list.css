.waste-list {
  display: grid;
  grid-template-columns: minmax(0, 1fr);
  gap: 0.6rem;
  align-content: start;
  container-type: inline-size;
}

header p { color: var(--muted-foreground); }
.rows { max-height: 25rem; margin-inline: 0; }
.rows :global(table) { width: 100%; margin: 0; }
.rows :global(:is(th, td)) { padding-inline: 0.5rem; }
.rows :global(tr) { --row-background: var(--card); }
.rows :global(tr:has([aria-current="true"])) { --row-background: var(--selected); }
.fate { color: var(--fate-text); white-space: nowrap; }
button { white-space: nowrap; }

/* Without room for the columns' own widths, each takes what its words need, and a verdict wraps. */
@container (width < 510px) {
  .rows { margin-inline: -0.5rem; padding-inline: 0.25rem; }
  .rows :global(table) { min-width: 0; table-layout: auto; }

  .rows :global(:is(th, td)) {
    width: auto;
    max-width: none;
    padding-inline: 0.25rem;
    font-size: clamp(0.72rem, 3.9cqi, 0.85rem);
    line-height: 1.15;
  }

  /* A heading keeps room for its arrow only while the list is sorted by it. */
  .rows :global(th:not([aria-sort="ascending"], [aria-sort="descending"]) svg) { display: none; }
  .fate { white-space: normal; }
}
