.waste-list {
  display: grid;
  grid-template-columns: minmax(0, 1fr);
  gap: 0.6rem;
  align-content: start;
  container-type: inline-size;
}

header p { color: var(--muted-foreground); }
.rows { max-height: 25rem; margin-inline: 0; }

/* The columns' widths are in pixels, so their text mustn't grow on a touch screen. */
.rows :global(table) { width: 100%; margin: 0; font-size: 14px; }
.rows :global(:is(th, td)) { padding-inline: 0.5rem; }
.rows :global(tr) { --row-background: var(--card); }
.rows :global(tr:has([aria-current="true"])) { --row-background: var(--selected); }
.fate { color: var(--fate-text); white-space: normal; }
button { white-space: nowrap; }

/* Without room for the columns' own widths, each takes what its words need. */
@container (width < 510px) {
  .rows { margin-inline: -0.5rem; padding-inline: 0.25rem; }
  .rows :global(table) { --inset: 0.25rem; min-width: 0; table-layout: auto; }
  .rows :global(th button) { margin-inline: calc(-1 * var(--inset)); padding-inline: var(--inset); }

  .rows :global(:is(th, td)) {
    width: auto;
    max-width: none;
    padding-inline: var(--inset);
    font-size: clamp(0.72rem, 3.9cqi, 0.85rem);
    line-height: 1.15;
  }

  /* A heading keeps room for its arrow only while the list is sorted by it. */
  .rows :global(th:not([aria-sort="ascending"], [aria-sort="descending"]) svg) { display: none; }
}

/* With a mouse, the narrowest window may have two scroll bars to make room for. */
@media (not (pointer: coarse)) and (width < 340px) {
  .rows :global(table) { --inset: 0.125rem; }
}
